import ./sample { team }

fn found_in(text: Str) -> List<Mention> { find(text.char_list(), team()) }

fn Shape.described(self) -> Text {
  year = match @year {
    :full(full) => "{full}"
    :short(short) => "'{short}"
    :omitted => "?"
  }

  "{@calendar.era} {year}-{@month}-{@day}"
}

// Each date's own text, and then its shapes and its weekday.
fn described(text: Str) -> Text {
  found_in(text)
    .filter(mention => mention.role != :bare_figures)
    .map(mention => {
      meaning = match mention.role {
        :day | :bare_figures => mention.shapes.map(shape => shape.described()).join(" or ")
        :period(_) => "period"
        :unclear(doubt) => "{doubt.name}"
      }

      last = if mention.last_day is some(day) { "..{day}" } else { "" }
      weekday = if mention.weekday is some(day) { " {day.name}" } else { "" }
      "{Text.from_chars(text.char_list()[mention.start..mention.end])}: {meaning}{last}{weekday}"
    })
    .join("; ")
}

test "a Gregorian date with a month's name" {
  date = each(
    "15 April 2024",
    "15th of April, 2024",
    "Apr. 15th, 2024",
    "15-Apr-2024",
    "April the 15th, 2024",
    "15APR2024",
    "2024 April 15",
    "15 April 2024 A.D.",
    "15 April (2024)",
    "15 April in 2024",
    "सन् २०२४ अप्रिल १५",
  )
  expect described("Left on {date} at noon") == "{date}: AD 2024-4-15"
}

test "a Nepali date with a month's name" {
  date = each(
    "15 Baisakh 2081 BS",
    "१५ बैशाख 2081",
    "२०८१ साल बैशाख महिनाको १५ गते",
    "वि.सं. २०८१ साल बैशाख १५ गते",
    "२०८१ सालको वैशाख १५ गतेदेखि",
    "२०८१ साल १५ बैशाखमा",
  )
  expect described("हामी {date} गयौं।") == "{date}: BS 2081-1-15"
}

test "a year may be short or left out" {
  expect described("15 Baisakh, April 16") == "15 Baisakh: BS ?-1-15; April 16: AD ?-4-16"
  expect described("12 April-15 May 20 June")
    == "12 April: AD ?-4-12; 15 May: AD ?-5-15; 20 June: AD ?-6-20"
  date = each("15 Baisakh '81", "15-Baisakh-81", "१५ बैशाख ०८१")
  expect described(date) == "{date}: BS '81-1-15"
}

test "a weekday may be on either side" {
  text = each("Sat 13 April", "Saturday, the 13 April", "13 April (Sat.)", "13 April, शनिबार")
  expect described(text) == "13 April: AD ?-4-13 saturday"
}

test "a weekday between two dates goes to one of them" {
  expect described("12 April, Sat 13 April") == "12 April: AD ?-4-12; 13 April: AD ?-4-13 saturday"
  expect described("12 April, Sat, 13 April") == "12 April: AD ?-4-12; 13 April: AD ?-4-13 saturday"
  expect described("12 April Fri, 13 April") == "12 April: AD ?-4-12 friday; 13 April: AD ?-4-13"
}

test "times, measurements and counts aren't years or weekdays" {
  rest = each(
    " 10:30",
    " 0900",
    " 2080 m",
    " 7 am",
    " 24°C",
    ". 24 goats",
    ", 24 goats",
    " 200 goats",
    " sun all day",
    ": Sun all day",
  )
  expect described("15 April{rest}") == "15 April: AD ?-4-15"
}

test "prose and file names aren't dates" {
  text = each(
    "these 3 may be ill",
    "In April 20 goats died",
    "it was April. 20 goats died",
    "बैशाखमा २० जना",
    "A15 April",
    "IMG_13Apr2024.jpg",
    "2.5 April",
    "April 3500",
  )
  expect described(text) == ""
}

test "a date whose parts are unclear says so" {
  stray = each("3 April 15", "15 April 2nd", "April 15 24", "15 April 1430", "15 Saun 2080/81")
  expect described("Plot {stray} was wet") == "{stray}: stray_number"
  range = each("12/13 April", "April 12-15 and 18-20, 2023", "April 12, 13 and 15, 2023")
  expect described("Away {range}") == "{range}: range"
}

test "a year that's given in words isn't inferred" {
  text = each("7 June last year", "Next year on 7 June", "गत वर्षको 7 June")
  expect described(text) == "7 June: other_year"
}

expect described("left 7 may and came back") == "7 may: AD ?-5-7"
expect described("1 Jeth 2081/14 May") == "1 Jeth 2081: BS 2081-2-1; 14 May: AD ?-5-14"
expect described("Day 3 April 15, 2024") == "April 15, 2024: AD 2024-4-15"
expect described("As in 2019, April 15, 2024") == "April 15, 2024: AD 2024-4-15"
expect described("## Baisakh 2081") == "Baisakh 2081: period"
expect described("45 April, 15 April 2081 BS") == "45 April: ; 15 April 2081 BS: "

test "an entry's date has no prose before it, unless it's in a heading" {
  lead = each("", "- **", "Day 3: Sat, ", "मिति: ", "## Jumla, ", "\u{feff}# Jumla ", "| 7 | ")
  expect found_in("{lead}13 April, 14 April\nBack on 15 April").map(mention => mention.is_entry)
    == [true, false, false]
}

test "lines count from 1, and positions count characters" {
  expect found_in("एक\r\n\r\nदुई १५ बैशाख").map(mention => (mention.line, mention.start)) == [(3, 10)]
}

test "a date in figures has a shape for each calendar and order" {
  date = each("2081-01-15", "2081/1/15", "२०८१।०१।१५ गते", "15.01.2081", "01/15/2081")
  expect described("Left on {date}.") == "{date}: BS 2081-1-15 or AD 2081-1-15"
  expect described("03/04/2024 AD") == "03/04/2024 AD: AD 2024-4-3 or AD 2024-3-4"
  expect described("वि.सं.०८१/१/१५") == "वि.सं.०८१/१/१५: BS '81-1-15"
  expect described("Left Mon 15/4") == "15/4: BS ?-4-15 or AD ?-4-15 monday"
}

test "other figures aren't dates" {
  text = each(
    "used 20-10-10",
    "1.2.24",
    "ate 1/2",
    "1/2 kg",
    "10:12:14",
    "10.1.1.12",
    "2.5",
    "9841-10-12",
    "50/60/70",
    "see photos/2024-04-13",
    "2024-04-13.jpg",
    "S-2024-04-13",
    "2024-04-13T10:00",
  )
  expect described(text) == ""
}

expect described("3/4 of the plots") == "3/4: fraction"

test "a year across a line break is neither taken nor ignored" {
  expect described("dug on March 3,\r\n2022 by hand") == "March 3: split_year"
  expect described("खनेको २०७९ साल\nबैशाख १५ गते") == "बैशाख १५ गते: split_year"
  expect described("3 March\n2022 March 4\nMarch 5")
    == "3 March: AD ?-3-3; 2022 March 4: AD 2022-3-4; March 5: AD ?-3-5"
  expect described("3 March\n" + each("\n2022 seeds", "2022 m up")) == "3 March: AD ?-3-3"
}

test "an initial or a half of the day doesn't make a measurement of a date" {
  expect described("13 April 2023 M. Gurung") == "13 April 2023: AD 2023-4-13"
  expect described("13 April 2023 AM: rain") == "13 April 2023: AD 2023-4-13"
  expect described("2024-04-13 pm: rain") == "2024-04-13: BS 2024-4-13 or AD 2024-4-13"
}

test "a date is read the same whatever initial or half of the day follows it" {
  known = team()
  date = each("5 April 2023", "April 5", "April 25", "2023-04-05", "5/4/23", "25/4", "५ जेठ ०८१")
  alone = find(date.char_list(), known)
  for word in "ABCDEFGHIJKLMNOPQRSTUVWXYZ".char_list().map(c => "{c}") + ["AM", "pm", "p.m."] {
    for rest in ["", ". Rai", ": rain"] {
      expect find("{date} {word}{rest}".char_list(), known) == alone
    }
  }
}

expect described("12-15 April 7 am") == "12-15 April: AD ?-4-12..15"

test "a numbered file's name or a wiki link isn't a date" {
  expect described(each("2024-04-13_001.jpg", "IMG_001_2024-04-13_10.jpg", "[[2024-04-13]]")) == ""
}

test "whatever else a file's name is made of, its date isn't one" (
  picks: [u8; 4],
  count: u8,
  place: u8,
) {
  choices = "001|7|IMG|day|April|Sat|m|v2|जुम्ला".split('|').list()
  var pieces: List<Text> =
    picks[..Int(count) % 5].map(pick => "{choices[Int(pick) % choices.size]}")
  pieces.insert(Int(place) % (pieces.size + 1), each("2024-04-13", "13Apr2024", "13-Apr-24"))
  name = pieces.join(each("_", "-", "/", "__"))
  expect not found_in("see ![](" + name + ".jpg)").any(mention => mention.needs_counterpart())
}

test "punctuation or emphasis doesn't make a file's name of a date" {
  text = each("_@_ rain", "__@__: rain", "@--rain", "@...rain", "@,rain", "date=@", "[@] rain")
  expect described(text.replace("@", "13-Apr-24")) == "13-Apr-24: AD '24-4-13"
}

expect described("२०७९ बैशाखको १२ गते") == "२०७९ बैशाखको १२ गते: BS 2079-1-12"

test "a number with गते is its month's day, whatever their endings" {
  year = each("२०८१ ", "२०८१ सालको ")
  date = "{year}बैशाख" + each("", "को", "का", "मा", " महिनाको") + " १५ गते" + each("", "मा", "सम्म")
  expect described("हामी {date} गयौं।") == "{date}: BS 2081-1-15"
}

test "emphasis doesn't part a date from its weekday" {
  layout = each("! @", "!, @", "!: @", "(!) @", "@ !", "@, !", "@ - !", "@ (!)", "| @ | ! |")
  (one, other) = (each("", "*", "**", "__"), each("", "_", "**"))
  text = layout.replace("@", "{one}13 April{one}").replace("!", "{other}Sat{other}")
  expect described(text) == "13 April: AD ?-4-13 saturday"
}

expect described("**12 April**, Sat **13 April**") == described("12 April, Sat 13 April")
expect described("Left **15/4**, Mon") == "15/4: BS ?-4-15 or AD ?-4-15 monday"

test "two days that share a month are a range" {
  days = each("12-15", "12–15", "12—15", "12 to 15", "12th-15th", "12th to the 15th")
  range =
    each("@ April 2024", "April @, 2024", "@ of Apr. 2024 AD", "2024 April @").replace("@", days)
  expect described("Away from {range} on foot") == "{range}: AD 2024-4-12..15"
}

test "a Nepali range has its month anywhere" {
  range = each(
    "बैशाख १० गतेदेखि १५ गतेसम्म",
    "बैशाख १० गते देखि १५ गते",
    "बैशाख १०देखि १५सम्म",
    "बैशाखको १० देखि १५ गतेसम्म",
    "बैशाख महिनाको १०-१५ गते",
    "१०-१५ गते बैशाख",
    "१० बैशाखदेखि १५ गतेसम्म",
  )
  expect described("मिति {range} गयौं।") == "{range}: BS ?-1-10..15"
}

test "other numbers beside a date make no range" {
  (text, expected) = each(
    ("Day 3-15 April", "3-15 April: range"),
    ("Day 3 to 15 April", "15 April: AD ?-4-15"),
    ("12 and 15 April", "15 April: AD ?-4-15"),
    ("12 - 15 April", "15 April: AD ?-4-15"),
    ("B3 to 15 April", "15 April: AD ?-4-15"),
    ("15 April 10-12 goats", "15 April: AD ?-4-15"),
    ("15 April to 20 houses", "15 April: AD ?-4-15"),
    ("बैशाख २ गतेदेखि ७ दिनसम्म", "बैशाख २ गतेदेखि: BS ?-1-2"),
    ("बैशाख १५ देखि २० जना", "बैशाख १५: BS ?-1-15"),
    ("बैशाख १५ गतेदेखि २० दिनसम्म", "बैशाख १५ गतेदेखि २०: stray_number"),
    ("April 15 to 20 km", "April 15: AD ?-4-15"),
    ("28 April to 3 May", "28 April: AD ?-4-28; 3 May: AD ?-5-3"),
    ("April 2 to 3 May", "April 2: AD ?-4-2; 3 May: AD ?-5-3"),
    ("बैशाख २ गतेदेखि जेठ ३ गते", "बैशाख २ गतेदेखि: BS ?-1-2; जेठ ३ गते: BS ?-2-3"),
  )
  expect described(text) == expected
}

expect described("Day 3 April 12-15, 2024") == "April 12-15, 2024: AD 2024-4-12..15"
expect described("बैशाख १० गतेदेखि १५ गतेसम्मको").ends_with("BS ?-1-10..15")
expect described("२८ गतेदेखि जेठ २ गतेसम्म").ends_with("; जेठ २ गतेसम्म: BS ?-2-2")
