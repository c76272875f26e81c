// Pairs that the writer made: of two dates, of two lists, and with a range or a short date.
import ./almanac { Joiner, Style }
import ./checks { expect_flag_count, expect_flags, expect_settled, flags, paired }
import ./pairing { pair }
import ./sample { team }

test "a pair that the writer made gains nothing" {
  notes = each(
    "1 Baisakh 2081 (13 April 2024)",
    "१ बैशाख [13 April 2024]",
    "13 April 2024 (१ गते)",
    "2024-04-13/2081-01-01",
    "13 April 2024, Saturday (1 Baisakh)",
    "| 13 April 2024 | 1 Baisakh |",
    "03/04/2024 = 21 Chait 2080",
    "२०८१ बैशाख १ गते तदनुसार 13 April",
    "1 Baisakh 2081 or 13 April",
    "1 Baisakh 2081\n(13 April 2024)",
    "13 April 2024 [BS=2081-1-1]",
    `13 April 2024 \[BS=2081-01-01\]`,
  )
  expect_settled(notes)
}

test "a counterpart goes when the writer adds their own" {
  expect paired("13 April 2024 [BS=2081-01-01] (1 Baisakh)") == "13 April 2024 (1 Baisakh)"
}

test "a writer's pair that's wrong is flagged and left alone" {
  notes =
    "1 Baisakh 2081 " + each("(14 April 2024)", "/ 13 April 2042", "[AD=2024-4-14]", "(45 April)")
  expect_flags(notes, ["the date beside it is another day: 2081-01-01 BS is 2024-04-13 AD"])
}

test "a wrong weekday is flagged even in a right pair" {
  notes = "1 Baisakh 2081 (Sunday 13 April 2024)"
  expect_flags(notes, ["the weekday doesn't fit: 2024-04-13 AD is a Saturday"])
}

test "dates that only stand side by side each get a counterpart" {
  expect paired("2024-04-13/2024-04-14") == "2024-04-13 [BS=2081-01-01]/2024-04-14 [BS=2081-01-02]"
  expect paired("13 April 2024 (Sat), 2 Baisakh")
    == "13 April 2024 [BS=2081-01-01] (Sat), 2 Baisakh [AD=2024-04-14]"
}

test "a year elsewhere in its sentence doesn't undo a right pair" {
  own = each("14 April 2023 (1 Baisakh)", "14 April 2023, १ गते", "14 April 2023,\n1 Baisakh")
  year = each("Last year", "As in 2022,")
  expect_settled(
    "## 10 April 2024 [BS=2080-12-28]\n{year} we met on {own} at noon.\n## 11 April [BS=2080-12-29]"
  )
}

test "either date of a writer's pair gives the entry its year" {
  expect paired("12 April 2023\n1 Baisakh (13 April 2024)\n2 Baisakh").ends_with("[AD=2024-04-14]")
}

test "a wrong counterpart doesn't give its year to the next entry" {
  expect paired("1 Baisakh 2081 (13 April 2023)\n2 Baisakh").ends_with("[AD=2024-04-14]")
}

test "a writer's wrong counterpart makes no step back" {
  entry = "1 Baisakh (13 {each("March", "May")})"
  notes = each(
    "12 April 2024 [BS=2080-12-30]\n{entry}\n14 April [BS=2081-01-02]",
    "12 April [BS=2080-12-30]\n{entry}\n14 April 2024 [BS=2081-01-02]",
  )
  expect_flags(notes, ["the date beside it is another day: 2081-01-01 BS is 2024-04-13 AD"])
}

test "a weekday on a writer's counterpart settles a step back" {
  notes = each(
    "10 April 2024 [BS=2080-12-28]\n2 Chait (Sat 15 March)\n16 March [BS=2081-12-03]",
    "9 April [BS=2080-12-27]\n28 Chait (Wed 10 April)\n15 March 2025 [BS=2081-12-02]",
  )
  expect_settled(notes)
}

test "a date may be in two of the writer's pairs" {
  notes = each(
    "13 April 2024, 1 Baisakh 2081 (13 April 2024)",
    "1 Baisakh 2081 = 13 April 2024 = 2081-01-01",
  )
  expect_settled(notes)
}

test "a right pair doesn't hide a wrong one that shares its date" {
  notes = each(
    "13 April 2024, 1 Baisakh 2081 (14 April 2024)",
    "1 Baisakh 2081 (14 April 2024), 2 Baisakh 2081",
    "1 Baisakh 2081 (13 April), 1 Baisakh (14 April), 2 Baisakh (14 April)",
    "1 Baisakh 2081 / 13 April / 1 Baisakh / 14 April / 2 Baisakh / 14 April",
  )
  expect_flags(notes, ["the date beside it is another day: 2081-01-01 BS is 2024-04-13 AD"])
}

test "a list of the writer's pairs isn't taken for a wrong pair" {
  notes = each(
    "1 Baisakh 2081 / 13 April / 2 Baisakh / 14 April",
    "1 Baisakh 2081 (13 April) / 2 Baisakh (14 April)",
    "1 Baisakh 2081 (13 April) / 2 Baisakh [AD=2024-04-14]",
  )
  expect_settled(notes)
}

test "two pairs whose counterparts were swapped are both flagged" {
  expect flags("1 Baisakh 2081 (14 April), 2 Baisakh (13 April)") == [
    "the date beside it is another day: 2081-01-01 BS is 2024-04-13 AD",
    "the date beside it is another day: 2081-01-02 BS is 2024-04-14 AD",
  ]
}

expect paired("1 Baisakh 2081 (13 April), 14 April (2 Baisakh), 3 Baisakh")
  .ends_with("[AD=2024-04-15]")

test "a writer's counterpart may be further along a list of dates" {
  notes = each(
    "1 Baisakh to 3 Baisakh 2081 (13 April to 15 April 2024)",
    "1 Baisakh, 2 Baisakh and 5 Baisakh 2081, i.e. 13 April, 14 April and 17 April",
    "4 Baisakh 2081 (16 April 2024, 2024-04-16)",
    "4 Baisakh 2081 (sheet 1/2, 16 April 2024)",
  )
  expect_settled(notes)
}

test "a wrong date in a paired list is flagged, and gets no other counterpart" {
  notes = "1 Baisakh, 2 Baisakh and 5 Baisakh 2081 (13 April, 15 April and 17 April)"
  expect_flags(notes, [
    "the date beside it is another day: 2081-01-02 BS is 2024-04-14 AD",
    "the date beside it is another day: 2024-04-15 AD is 2081-01-03 BS",
  ])
}

type Slips = List<Bool> where 1 <= it.size <= 7

test "a paired list gains nothing, and is flagged just if a date in it is wrong" (
  day: u16,
  style: Style,
  joiner: Joiner,
  slips: Slips,
) {
  other = Style { ..style, is_nepali: not style.is_nepali }
  var dates = List<Text>(), counterparts = List<Text>()
  for at, is_wrong in slips {
    offset = Int(day) % 2000 + at * 3
    dates.push(style.date(offset))
    counterparts.push(other.date(if is_wrong { offset + 1 } else { offset }))
  }

  between = each(", ", " and ", " to ")
  notes = dates.join(between) + joiner.opening + counterparts.join(between) + joiner.closing
  result = pair(notes, team())
  expect result.text == notes and result.notices.is_empty() != slips.has(true)
}

test "a range in a writer's pair gains nothing, and is flagged just if a day is wrong" {
  (layout, first, last) = each(
    ("13-15 April 2024 (@-! Baisakh)", 1, 3),
    ("13 to 15 April = बैशाख @ गतेदेखि ! गतेसम्म, 2081", 1, 3),
    ("11-15 April 2024 (@ Chait to ! Baisakh)", 29, 3),
    ("28 April to 3 May 2024 (@-! Baisakh)", 16, 21),
  )
  (early, late) = (each(0, 1), each(0, 1))
  notes =
    each("## ", "Away ") + layout.replace("@", "{first + early}").replace("!", "{last + late}")
  expect paired(notes) == notes and flags(notes).is_empty() == (early + late == 0)
}

test "a range that only shares a day with its neighbor isn't in a pair" {
  other = each("1 Baisakh [AD=2024-04-13]", "1-4 Baisakh [AD=2024-04-13..2024-04-16]")
  notes = "13-15 April 2024 [BS=2081-01-01..2081-01-03], {other}"
  expect_settled(notes)
}

test "a short date may be in a writer's pair" {
  notes = "## 13-15 April 2024 (1-3 Baisakh)\n## 15 April 2024 (३ गते)\n## 16 April 2024, ४ गते\n"
    + "## ५ गते (17 April)\n## ६ गते [AD=२०२४-०४-१८]\n## ७ गते / 19 तारिख\n## Sat 20 (८ गते)\n"
  expect_settled(notes)
  expect paired(notes.replace("2024,", "2024 [BS=2081-01-04],")) == notes
  expect_settled("15 April 2024 (नेपाली ३ गते)")
  expect_settled("Away " + each("13-15 April 2024 (१-३ गते)", "१६-२१ गते (28 April to 3 May 2024)"))
}

test "a wrong pair with a short date is flagged, and is no base" {
  entry = each(
    "15 April 2024 (४ गते)",
    "२० गते (15 April)",
    "15 April (३ गते, Sunday)",
    "Sun 15 (3 Baisakh)",
    "13-15 April (२-३ गते)",
  )
  notes = "## 13 April 2024 [BS=2081-01-01]\n## {entry}\n## 16 April [BS=2081-01-04]"
  expect_flag_count(notes, 1)
  expect flags("## 15 April 2024 (४ गते)\n## ६ गते")[1].ends_with("write the month")
}

test "a short entry takes its month from its partner, however far off its base is" {
  entry = each("५ गते (18 May)", "| ५ गते | 18 May |", "शनिबार ५ गते = 18 May")
  expect_settled("1 Baisakh 2081 [AD=2024-04-13]\n{entry}\n६ गते [AD=२०२४-०५-१९]")
}
