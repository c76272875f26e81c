// What holds of any notes. The tests of each subject are beside the code for it.
import ./almanac { DateForm, Joiner, Style, days_in_table }
import ./checks { expect_flags, expect_settled, flags, paired }
import ./sample { team }

test "a counterpart follows its date, in the same digits" {
  expect paired("\u{feff}Sat 13 April 2024, rain\r\n२०८१ साल जेठ १ गते।")
    == "\u{feff}Sat 13 April 2024 [BS=2081-01-01], rain\r\n२०८१ साल जेठ १ गते [AD=२०२४-०५-१४]।"
  expect paired("1 Baisakh '81") == "1 Baisakh '81 [AD=2024-04-13]"
}

test "a month with no day is neither paired nor flagged" {
  notes = each("April 2024", "April 1990")
  expect_settled(notes)
}

test "a counterpart is corrected when its date changes" {
  expect paired("14 April 2024 [BS=2081-01-01]") == "14 April 2024 [BS=2081-01-02]"
  expect paired("2 Baisakh 2081 [BS=2081-01-01]") == "2 Baisakh 2081 [AD=2024-04-14]"
  expect paired("14 April [BS=2081-01-02] 2023") == "14 April 2023 [BS=2080-01-01]"
}

test "a counterpart goes when its date is deleted or can't be converted" {
  expect paired("left [BS=2081-01-01] early") == "left early"
  expect paired("13 April 2042 [BS=2081-01-01]") == "13 April 2042"
}

test "a date keeps just one counterpart" {
  expect paired("13 April 2024[BS=2081-01-01] [BS=2081-01-01]") == "13 April 2024 [BS=2081-01-01]"
  expect paired("13 April 2024\n[BS=2081-01-01] rain") == "13 April 2024 [BS=2081-01-01]\n rain"
}

test "a date that can't be converted is flagged and left alone" {
  (notes, message) = each(
    ("13 April 2021", "outside the table"),
    ("14 April 2027", "outside the table"),
    ("32 Chait 2077", "outside the table"),
    ("1 Baisakh 2084", "outside the table"),
    ("32 Baisakh 2081", "there's no such day"),
    ("29 Feb 2023", "there's no such day"),
    ("45 April 2024", "there's no such day"),
    ("13 April", "no entry is near enough to tell the year"),
    ("Sunday 13 April 2024", "the weekday doesn't fit: 2024-04-13 AD is a Saturday"),
    ("Away 12/13 April 2024", "a range of days; write each date in full"),
    ("15-12 April 2024", "its second day isn't later; write the month of each"),
    ("12 to 12 April 2024", "its second day isn't later; write the month of each"),
    ("29-31 April 2024", "there's no such day"),
    ("29-45 April 2024", "there's no such day"),
    ("12-15 April 2021", "outside the table"),
    ("12-15 April 2027", "outside the table"),
  )
  expect_flags(notes, [message])
}

test "each flag in some notes is for its own date, and the other dates are paired" {
  notes = """
    We left on Sunday 13 April 2024.
    Pay is due on 32 Baisakh 2081.
    He was born on 3 March 1960.
    The permit ends on 03/09/2024.
    We came on 15 April 2024 [BS=2081-01-].
    See IMG_2024-04-13.jpg, sent on 16 April 2024 [BS=2081-01-04].
    """
  expect_flags(notes, [
    "the weekday doesn't fit: 2024-04-13 AD is a Saturday",
    "there's no such day",
    "outside the table",
    "could be 2024-09-03 BS or 2024-03-09 BS or 2024-09-03 AD or 2024-03-09 AD",
    "its counterpart is damaged; delete that to get a new one",
  ])
}

test "the setup's optional lines work together" {
  notes = """
    Camp 3: 03/04/2024 [BS=2080-12-21]

    Camp 4: Sani 1 Baisakh [AD=2024-04-13]

    Camp 5: 1 August [BS=2081-04-17]
    The permit ends on 2081-05-01 VS [AD=2024-08-17].
    """
  expect_settled(
    notes,
    "order = day-first\nreach = 120\nlabel = Camp\nweekday saturday = Sani\nera bs = VS",
  )
}

test "a weekday gives notes with no year their counterparts" {
  expect_settled("""
    ## 30 Chait [AD=2024-04-12]
    ## शनिबार १ बैशाख [AD=२०२४-०४-१३]
    ## 14 April [BS=2081-01-02]
    """)
}

test "a spelling that two months share has two readings" {
  result = pair("1 Ash 2081", team("bs 3 = Ash\nbs 6 = Ash"))
  expect result.text == "1 Ash 2081"
  expect result.notices[0].flag.message() == "could be 2081-03-01 BS or 2081-06-01 BS"
}

expect flags("**13 April 2024**, Sunday")
  == ["the weekday doesn't fit: 2024-04-13 AD is a Saturday"]

test "every day of the table gets its counterpart" {
  style = Style { is_nepali: each(true, false), is_devanagari: false, layout: :day_first }
  known = team()
  for offset in 0..days_in_table {
    date = style.date(offset)
    expect pair(date, known) == Paired { text: date + style.mark(offset), notices: [] }
  }
}

// What a date already has beside it.
type Beside = nothing | stale_mark | damaged_mark | own(Joiner, DateForm, is_right: Bool)
data Entry { day: u16, style: Style, is_in_prose: Bool, beside: Beside }

test "whatever its neighbors, a full date ends up with one counterpart or a flag" (
  entries: List<Entry>,
) {
  var notes = "", expected = "", flagged = List<(Int, Text)>()
  for entry in entries {
    offset = Int(entry.day) % (days_in_table - 1)
    date = entry.style.date(offset)
    rest = match entry.beside {
      :nothing => ""
      :stale_mark => entry.style.mark(offset + 1)
      :damaged_mark => " at dawn [BS=20"
      :own(joiner, layout, is_right) => {
        other = Style { ..entry.style, is_nepali: not entry.style.is_nepali, layout }
        joiner.opening + other.date(if is_right { offset } else { offset + 1 }) + joiner.closing
      }
    }

    if entry.beside is :damaged_mark | :own(_, _, false) {
      flagged.push((notes.count("\n") + 1, date))
    }

    lead = if entry.is_in_prose { "We left on " } else { "## " }
    new_rest = if entry.beside is :nothing | :stale_mark { entry.style.mark(offset) } else { rest }
    notes += "{lead}{date}{rest}: rain\n"
    expected += "{lead}{date}{new_rest}: rain\n"
  }

  result = pair(notes, team())
  expect result.text == expected
  expect result.notices.map(notice => (notice.line, notice.quote)) == flagged
}

const scraps = "13|4|१५|32|0|24|०८१|2024|2081|1960|9999|April|Apr.|may|बैशाख|जेठमा|Sat|BS|A.D.|th|गते"
  + "|साल|of|in|to|m|rain|last year|2081-01-01|03/04/24|15/4|13 April|1 Baisakh 2081|April 2024"
  + "|i.e.|or|English|date|was|18.04.24|[BS=2081-01-]|Aprl|AM|on|jpg|*|_|:"
  + "|12-15|१-३|गतेदेखि|देखि|सम्म|तारिख|महिना|सावन|Day|।|..|[BS=2080-12-30..2081-01-03]"
  + "|,|.|-|/|'|(|)|[|]|=|#|\n|\n|[BS=2081-01-01]|[AD=|\n```\n|`|``"

test "any jumble of the parts of dates keeps its text, and is stable" (picks: List<(u8, Bool)>) {
  choices = scraps.split('|').list()
  var notes = ""
  for (pick, is_spaced) in picks {
    notes += choices[Int(pick) % choices.size]
    if is_spaced { notes += " " }
  }

  once = paired(notes)
  expect marks.remove_marks(once.char_list()) == marks.remove_marks(notes.char_list())
  expect paired(once) == once
}

// The scraps that `picks` choose, but for any backticks.
fn jumble(picks: [u8]) -> Text {
  choices = scraps.split('|').list()
  picks.map(pick => choices[Int(pick) % choices.size]).join(" ").replace("`", "")
}

// Each of these looks across the end of its line, where @ is a block.
const places_for_a_block: List<Text> = [
  "@",
  "\n## 10 April 2024@## 11 April\n",
  "\n10 April 2024@3 March 2025\n\n11 April\n",
  "\n## 10 April 2024\nWe left on 12 April,@and on 13 April\n",
  "\n## 10 April 2024\nIt came in 2022, on@12 April\n",
  "\n## 12 Baisakh 2081\nबैठक १४ गते@असारमा र १५ गते\n",
  "\n1 Baisakh 2081 (@13 April 2024)\n",
  "\n16 July 2024@(1 Sawan)\n",
]

test "what's inside a block changes nothing outside it" (
  above: List<u8>,
  inside: List<u8>,
  below: List<u8>,
) {
  known = team()
  empty = "\n```\n```\n"
  full = Text.from_chars(marks.remove_marks("\n```{jumble(inside)}\n```\n".char_list()))
  for place in places_for_a_block {
    notes = jumble(above) + place + jumble(below)
    (one, other) = (pair(notes.replace("@", empty), known), pair(notes.replace("@", full), known))
    expect other.text == one.text.replace(empty, full)
    expect other.notices.map(notice => (notice.quote, notice.flag))
      == one.notices.map(notice => (notice.quote, notice.flag))
  }
}
