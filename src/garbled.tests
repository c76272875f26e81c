// Counterparts that the writer gave, and that can't be read as dates.
import ./almanac { DayOfMonth, Joiner, Style, date_parts, days_in_table, month_name }
import ./checks { expect_flag_count, expect_flags, flags, paired }
import ./pairing { Notice, Paired, pair }
import ./sample { team }

test "a writer's counterpart that can't be read doesn't get another beside it" {
  notes = each(
    "1 Baisakh 2081 (13 Aprl 2024)",
    "6 Baisakh 2081 (18.4)",
    "1 Baisakh 2081 (13\nApril 2024)",
    "1 Baisakh 2081, 13 April 24",
    "13 April 2024 (1st)",
    "13 April 2024 [BS 2081-01-]",
  )
  expect paired(notes) == notes and not flags(notes).is_empty()
}

test "however a counterpart is garbled, its date is flagged and gets no other" (
  day: u16,
  style: Style,
  joiner: Joiner,
  slip: u8,
) {
  known = team()
  offset = Int(day) % days_in_table
  (year, month, number) = date_parts(offset, not style.is_nepali)
  name = month_name(month, not style.is_nepali)
  var letters = name.char_list()
  letters[Int(slip) % letters.size] = 'x'
  misspelled = Text.from_chars(letters)

  date = style.date(offset)
  for garbled in [
    "{number} {misspelled} {year}",
    "{number % 28 + 1} {misspelled} {year}",
    "{misspelled} {number}",
    "{number}th of {misspelled}",
    "{number}\n{name} {year}",
    "{number}. {name} {year}",
    "{number} / {month} / {year}",
    "{number}.{month}",
    "{year}-{month}-",
    "{year}-{month}-{number}T10:00",
  ] {
    for (first, second) in [(date, garbled), (garbled, date)] {
      notes = "{first}{joiner.opening}{second}{joiner.closing}"
      result = pair(notes, known)
      expect result.text == notes and not result.notices.is_empty()
    }
  }
}

test "a counterpart that's only unclear isn't called another day" {
  notes = "1 Baisakh 2081 " + each("(13 Apr 24)", "(13 April\n2024)")
  expect_flags(notes, [
    "what's beside it may be its counterpart, 2024-04-13 AD; correct or reword that",
  ])
}

test "a file's name or a citation isn't a garbled counterpart" {
  rest = each(
    " (IMG_2024-04-13.jpg)",
    ": ![](2024-04-13_001.jpg)",
    " (2024-04-13.md)",
    " (Rai 2024: 12)",
  )
  expect paired("1 Baisakh 2081{rest}") == "1 Baisakh 2081 [AD=2024-04-13]{rest}"
}

test "a counterpart that can't be read is seen past a time too" {
  notes = each(
    "२०८१ बैशाख १ गते रोज ७ तदनुसार सन् २०२४ एप्रील १४",
    "1 Baisakh 2081, 7 am, i.e. 13 Aprl",
    "13 Aprl, 7 am, i.e. 1 Baisakh 2081",
  )
  expect paired(notes) == notes
  expect pair(notes, team()).notices is [Notice { flag: :garbled(_), .. }]
}

test "a counterpart in an unknown spelling, or both wrong and misspelled, doesn't get another" {
  (notes, due) = each(
    ("16 July 2024 (1 Sawan)", "2081-04-01 BS"),
    ("16 July 2024 (Sawan 1)", "2081-04-01 BS"),
    ("We came on 1 Baisakh 2081 (14 Aprl).", "2024-04-13 AD"),
  )
  expect_flags(notes, ["what's beside it may be its counterpart, {due}; correct or reword that"])
}

test "a bracketed number and unknown word hold up a date just if either fits its counterpart" (
  day: u16,
  style: Style,
  other: DayOfMonth,
  slip: u8,
) {
  known = team()
  offset = Int(day) % days_in_table
  (_, month, due) = date_parts(offset, not style.is_nepali)
  var letters = month_name(month, not style.is_nepali).char_list()
  letters[Int(slip) % letters.size] = 'x'
  misspelled = Text.from_chars(letters)

  date = style.date(offset)
  for number in [due, other] {
    for word in [misspelled, "Shraawun", "महिनाउ"] {
      for inside in ["{number} {word}", "{word} {number}"] {
        rest = style.in_digits(" ({inside})")
        result = pair(date + rest, known)
        if number == due or word == misspelled {
          expect result.text == date + rest and result.notices is [Notice { flag: :garbled(_), .. }]
        } else {
          expect result == Paired { text: date + style.mark(offset) + rest, notices: [] }
        }
      }
    }
  }
}

test "such a bracket is seen past emphasis, a weekday, a line break or गते" {
  notes = each(
    "**16 July 2024** (_1 Sawan_)",
    "16 July 2024, Tuesday (1 Sawan.)",
    "16 July 2024\r\n  (01-Sawan)",
    "16 July 2024(सावोण १ गते)",
  )
  expect_flag_count(notes, 1)
}

test "a known word, another number or a bracket further on holds nothing up" {
  rest = each(
    " (3 goats)",
    " (1 km)",
    " (Day 1)",
    " (Camp 1)",
    " (0 Sauun)",
    " (33 Sauun)",
    " (1 old goat)",
    " (1% slope)",
    " ()",
    " [1 goat]",
    " sold (1 goat)",
    "\n\n(1 goat)",
  )
  expect pair("16 July 2024{rest}", team("label = Camp"))
    == Paired { text: "16 July 2024 [BS=2081-04-01]{rest}", notices: [] }
}

test "a range whose counterpart can't be read is flagged, and gets no other" {
  notes = each(
    "16-18 July 2024 (1-3 Sawan)",
    "16-18 July 2024 (Sawan 1 to 3)",
    "16-18 July 2024 (2-4 Sauun)",
    "16-18 July 2024 / 1st-3rd Sauun",
    "Sauun 1-3 (16-18 July 2024)",
    "15-18 July 2024 (31 Asr to 3 Sauun)",
  )
  expect_flag_count(notes, 1)
}

expect flags("16-18 July 2024 (3 days), 16-18 July (2-3 porters)").is_empty()
