// Years that stand near a date, and the counts and prices that only look like them.
import sim
import ./almanac { Style }
import ./checks { expect_flag_count, expect_month_flags, expect_settled, flags, paired }
import ./pairing { Notice, Paired, pair }
import ./sample { team }

test "a year that's near its date isn't overruled by the entries" {
  line = each(
    "**12 April** 2022",
    "12 April, '22",
    "12 April to 15 April 2022",
    "In 2022 the flood came on 12 April.",
    "२०७२ सालको भूकम्प बैशाख १२ गते आयो",
    "It was dug on 12 April last\nyear.",
    "# 2025 field season\n\n12 April",
  )
  expect paired("10 April 2024\n{line}").replace("2022 [BS=2079-01-02]", "2022")
    == "10 April 2024 [BS=2080-12-28]\n{line}"
  expect flags("10 April 2024\n{line}").size == 1
}

// In these, @ stands for a day and its month, and ! for their year.
const ways_to_give_a_year: List<Text> = [
  "@ - !",
  "@ — !: rain",
  "@. !",
  "@ [!]",
  "@ (!)",
  "@ / !",
  "@, !",
  "**@** !",
  "_@_, !",
  "@ 10:30:00 !",
  "@ gate !",
  "@, year !",
  "@ of the year !",
  "@ or 28, !",
  "@ through 28, !",
  "!: @",
  "! - @",
  "! sal @",
  "| ! | @ |",
  "**!** @",
  "!\n\n@",
  "**!**\n@",
  "# Season ! in Jumla\n\nWe flew in.\n\n@",
  "In ! the flood came on @.",
  "The flood came on @, back in !.",
  "The flood of ! began on @.",
  "It came in !, on\n@.",
  "It came on @ of\n!.",
  "> It came on @\r\n> ! at dawn",
]

test "however a date's year is given, it's never converted in another" {
  known = team()
  (date, years, mark) = each(
    ("12 April", "2022|'22|‘22|2022 AD|२०२२", " [BS=2078-12-29]"),
    ("April 12", "2022|’22|AD 2022", " [BS=2078-12-29]"),
    ("बैशाख १२ गते", "२०७९|२०७९ साल|७९ साल|०७९|वि.सं. २०७९", " [AD=२०२२-०४-२५]"),
  )
  for way in ways_to_give_a_year {
    for year in years.split('|') {
      line = way.replace("@", date).replace("!", year)
      other = pair("10 April 2024: rain.\n\n{line}", known)
      expect other.text.contains(mark) or (other.text.ends_with(line) and other.notices.size == 1)

      // If the entry agrees, there's no doubt, unless the year is across a line break.
      same = pair("10 April 2022: rain.\n\n{line}", known)
      expect same.text.contains(mark)
        or same.notices is [Notice { flag: :unclear(:split_year), .. }]
    }
  }
}

test "a count, or a year that's about something else, doesn't hold up a date" {
  line = each(
    "@: the well was dug in 2019",
    "@ - in 2019 the well was dug",
    "@. In 2019 the well was dug",
    "@ - 2000 seedlings",
    "@ (2050 m)",
    "@, 1900-2100: bat count",
    "# Survey 2023-24\n\n@",
    "In 2079/80 the grant came on @.",
    "@\nLast year was dry",
    "| 012 | @ | 2150 |",
    "## Camp 2, 2050 m\n\n@",
    "We planted 2000 seedlings on @ for Rs 1900.",
    "It was dug in 2019. We saw it on @.",
    "Back by @.\nWell dug in 2019",
    "He was 5'11 on @ in plot '12'.",
  )
  expect pair("10 April 2024\n" + line.replace("@", "12 April"), team()) == Paired {
    text: "10 April 2024 [BS=2080-12-28]\n" + line.replace("@", "12 April [BS=2080-12-30]"),
    notices: [],
  }
}

expect flags("28 Dec 2024\n30 Dec to 2 Jan 2025\n3 Jan to 1 Sep 2025").is_empty()

test "a year that's near a short date holds it up if it disagrees" {
  entry = "## 12 Baisakh 2081 [AD=2024-04-24]\n"
  expect_month_flags(entry + each("२०७९ सालको बाढी १५ गते आयो।", "गत वर्ष १५ गते आयो।"), 1)
  expect_settled(entry + "## २०८१ साल १५ गते [AD=२०२४-०४-२७]")
  titled = entry + "# 2025 field season\n## १५ गते\n## 16 Baisakh"
  expect paired(titled) == titled
}

test "money isn't taken for a year" {
  notes = """
    ## 10 April 2024 [BS=2080-12-28]
    We paid Rs 2000 on 12 April [BS=2080-12-30].
    We paid npr 2080 on 13 April [BS=2081-01-01].
    We paid $1900 on 14 April [BS=2081-01-02].
    रु. २००० भाडा बैशाख ३ गते [AD=२०२४-०४-१५] तिरेँ।
    The flood of 2022 began on 16 April.
    """
  expect paired(notes) == notes
  expect pair(notes, team()).notices is [Notice { line: 6, .. }]
}

// In these, @ stands for a date with no year, and ! for a price.
const places_for_a_price: List<Text> = [
  "We paid ! on @.",
  "We paid !, @.",
  "We paid ! @.",
  "We paid !/- on @.",
  "We paid !\n@",
  "| ! | @ |",
  "@ - !",
  "@ (!)",
  "@ (!.25)",
  "@ (!, 3 porters)",
  "@ (3 at !)",
  "# Budget !\n\n@",
  "!\n\n@",
]

type Price = Int where 1700 <= it <= 2400

test "wherever a price is, the date near it gets its counterpart" (
  amount: Price,
  style: Style,
  has_dot: Bool,
  has_space: Bool,
) {
  sign = sim.one_of(["Rs", "rs", "RS", "NPR", "Npr", "रु", "$", "US$"])
  price = "{sign}{if has_dot { "." } else { "" }}{if has_space { " " } else { "" }}{amount}"
  for place in places_for_a_price {
    for date in ["1 Baisakh", "Baisakh 1"] {
      notes = "## 10 April 2024 [BS=2080-12-28]\n"
        + place.replace("!", style.in_digits(price)).replace("@", "{date} [AD=2024-04-13]")
      expect_settled(notes)
    }
  }
}

test "a number that isn't straight after a currency still holds up a date" {
  line = each(
    "A total of 2000 seedlings came on 12 April.",
    "Floods and fevers 2022 on 12 April.",
    "गुरु २०७९ साल आए, बैशाख १२ गते।",
    "We paid 50 Rs in 2022 on 12 April.",
    "In 2022 we paid Rs. 2000 on 12 April.",
  )
  notes = "## 10 April 2024 [BS=2080-12-28]\n{line}"
  expect_flag_count(notes, 1)
}
