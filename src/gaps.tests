// What may stand between the dates of a writer's pair: words, figures, a time or a line break.
import ./almanac { Style, days_in_table }
import ./checks { expect_flag_count, expect_flags, expect_settled, flags, paired }
import ./pairing { Notice, Paired, pair }
import ./sample { team }

test "words that say two dates are one day make them a pair, right or wrong" {
  words = each(
    ", i.e. ",
    " ie ",
    ", that is, ",
    " corresponding to ",
    " अर्थात ",
    " i.e.\n",
    " =\n",
    " (market day) = ",
    " (new year), i.e. ",
  )
  (right, wrong) = ("1 Baisakh 2081{words}13 April 2024", "1 Baisakh 2081{words}14 April 2024")
  expect_settled(right)
  expect_flags(wrong, ["the date beside it is another day: 2081-01-01 BS is 2024-04-13 AD"])
}

test "a wrong pair in a Nepali sentence is flagged and left alone" {
  notes = "२०८१ बैशाख ३ गते तदनुसार 17 April 2024"
  expect_flags(notes, ["the date beside it is another day: 2081-01-03 BS is 2024-04-15 AD"])
}

test "a date that's labeled with its calendar makes a pair, right or wrong" {
  (opening, closing) = each(
    (" (English date ", ")"),
    (" (in the Gregorian calendar: ", ")"),
    (" (अंग्रेजी मिति ", ")"),
    (", English date: ", ""),
    ("\nEnglish date: ", ""),
    (" 10:30 am (the ", ")"),
  )
  more_setup = each("", "label = English")
  right = "4 Baisakh 2081{opening}16 April 2024{closing}"
  expect_settled(right, more_setup)

  wrong = right.replace("16", "17")
  result = pair(wrong, team(more_setup))
  expect result.text == wrong and result.notices is [Notice { flag: :mismatch(_, _), .. }]
}

test "a date in a remark is a counterpart only if it's the same day" {
  (opening, closing) = each(
    (" (by my watch ", ")"),
    (" (by my watch\n", ")"),
    (" at first light (", ")"),
    (" (Nepali market, n=3), ", ""),
    (" (was ", ")"),
    (" falls on ", ""),
  )
  same = "4 Baisakh 2081{opening}16 April{closing}"
  expect_settled(same)
  expect paired(same.replace("16", "17"))
    == "4 Baisakh 2081 [AD=2024-04-16]{opening}17 April [BS=2081-01-05]{closing}"
}

test "a day that comes up again further on isn't a pair" {
  gap = each(
    ": we saw the fair of ",
    " was wet from dawn until dusk (as on ",
    "\n",
    " wet, cold, dull, gray (",
    "\n\n(",
    " (wet)\n",
    " (wet\n## ",
    ": Nepali\n",
  )
  expect paired("13 April 2024{gap}1 Baisakh")
    == "13 April 2024 [BS=2081-01-01]{gap}1 Baisakh [AD=2024-04-13]"
}

test "a choice of two days, or a ruled line between them, isn't a wrong pair" {
  gap = each(" or ", " वा ", " ==\n== ")
  expect paired("1 Baisakh 2081{gap}14 April")
    == "1 Baisakh 2081 [AD=2024-04-13]{gap}14 April [BS=2081-01-02]"
}

test "a writer's counterpart may be in figures that wouldn't be a date by themselves" {
  notes = each(
    "6 Baisakh 2081 (18/4)",
    "6 Baisakh 2081 (4/18)",
    "6 Baisakh 2081 (18/4 in English)",
    "6 Baisakh 2081 = 18-04-24",
    "6 Baisakh 2081 [18.04.24]",
    "| 6 Baisakh 2081 | 18/4 |",
    "18 April 2024 (१।६)",
    "We left 18/4 (6 Baisakh 2081)",
    "We left 18/4\n(6 Baisakh 2081)",
  )
  expect_settled(notes)
}

test "such figures are flagged if they're another day" {
  notes = "6 Baisakh 2081 " + each("(19/4)", "= 18-04-23", "(18.05.24) was wet")
  expect_flags(notes, ["the date beside it is another day: 2081-01-06 BS is 2024-04-18 AD"])
}

test "an amount beside a date isn't its counterpart" {
  (before, after) = each(
    ("", " (1/6 of the taps)"),
    ("", " (1/6 kg)"),
    ("", " (6.2)"),
    ("", " (6.1 °C)"),
    ("", " | 6.1 |"),
    ("", " (7 goats)"),
    ("", " (6th visit)"),
    ("", " (camp 3, 2081 m)"),
    ("", "\n6.1"),
    ("", " (20-10-10 applied)"),
    ("", " (18/4)"),
    ("", ": 12/20"),
    ("", ": 12/20, 3/5, 1/6"),
    ("Sprouted 12/20 (", ")"),
  )
  expect pair("{before}18 April 2024{after}", team())
    == Paired { text: "{before}18 April 2024 [BS=2081-01-06]{after}", notices: [] }
}

test "figures that may be an amount give no date its year" {
  expect flags("13 April: used 24-04-24") == ["no entry is near enough to tell the year"]
}

test "a writer's pair may wrap, or have a time in it" {
  expect_settled("""
    Met on 1 Baisakh 2081,
    13 April 2024, at noon.

    BS: 2081-01-01
    AD: 2024-04-13

    Left on 1 Baisakh 2081, 7 am, i.e. 13 April 2024.
    Logged on 1 Baisakh 2081 (`2024-04-13`).

    - 2 Baisakh 2081 [AD=2024-04-14],
    - 14 April 2024 [BS=2081-01-02]

    ## 3 Baisakh 2081 [AD=2024-04-15]
    ## 15 April 2024 [BS=2081-01-03]
    """)
}

test "a wrong pair is flagged past a time, or with a span" {
  notes = """
    Left on 1 Baisakh 2081, 7 am, i.e. 14 April 2024.

    २०८१ बैशाख १ गते रोज ७ तदनुसार सन् २०२४ अप्रिल १४

    Logged on 1 Baisakh 2081 (`2024-04-14`).
    Logged on 2 Baisakh 2081 = `15 April 2024`.
    Logged on 3 Baisakh 2081 [AD=2024-04-15] (`export 2024-04-01`).
    """
  result = pair(notes, team())
  expect result.text == notes and result.notices.map(notice => notice.line) == [1, 3, 5, 6]
}

// In these, @ and ! stand for two dates, and % and & for the names of their calendars.
const wrapped_pairs: List<Text> = [
  "Met on @,\n!, at noon.",
  "- **@**, \r\n  !",
  "> Met on @,\n> !",
  "## @,\n!",
  "%: @\n&: !",
  "% @\n& !",
  "Date (%): @\nDate (&): !",
  "@ (%)\r\n! (&)",
  "| **%** | @ |\n| **&** | ! |",
]

const parted_dates: List<Text> = [
  "@\n!",
  "@,\n\n!",
  "%: @\n!",
  "@\n&: !",
  "- @,\n- !",
  "## % @\n## & !",
  "- Met on\n  @,\n- !",
  "> - %: @\n> - &: !",
  "@, rain,\n!",
]

const stated_pairs: List<Text> = [
  "@, 7 am, i.e. !",
  "@ at 7.30 p.m., that is !",
  "@ at noon, which is\n!",
  "@ 0700 hrs = !",
  "@ बिहान ७ बजे अर्थात् !",
  "@ रोज ७ तदनुसार !",
  "@, at 7 o'clock, i.e. !",
  "@ (`!`)",
  "`@` = !",
  "@, 7am, i.e. `!`",
]

test "however a pair is laid out, its dates gain nothing, and other dates each gain one" (
  day: u16,
  style: Style,
  is_right: Bool,
) {
  first = Int(day) % (days_in_table - 1)
  second = if is_right { first } else { first + 1 }
  other = Style { ..style, is_nepali: not style.is_nepali }
  eras = if style.is_nepali { ("BS", "AD") } else { ("AD", "BS") }
  for layout in wrapped_pairs + parted_dates + stated_pairs {
    is_stated = stated_pairs.has(layout)
    is_pair = is_stated or (is_right and wrapped_pairs.has(layout))
    notes = layout
      .replace("%", eras.0)
      .replace("&", eras.1)
      .replace("@", style.date(first) + if is_pair { "" } else { style.mark(first) })
      .replace("!", other.date(second) + if is_pair { "" } else { other.mark(second) })
    expect_flag_count(notes, if is_stated and not is_right { 1 } else { 0 })
  }
}

test "a pair crosses just one line break, and lines that aren't one are still entries" {
  expect_settled(
    each(
      "1 Baisakh to 3 Baisakh 2081,\n13 April to 15 April",
      "13 April 2024 [BS=2081-01-01],\n14 April [BS=2081-01-02],\n1 Baisakh [AD=2024-04-13]",
      "1 Baisakh 2081 [AD=2024-04-13],\n3 Jeth [AD=2024-05-16]\n५ गते [AD=२०२४-०५-१८]",
      "BS 2081-01-01\nAD 2024-04-13\nBS 2081-02-03\nAD 2024-05-16\n५ गते [AD=२०२४-०५-१८]",
    )
  )
}
