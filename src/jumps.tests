// Entries that are out of order or far apart: steps back, deadlines and memories.
import ./checks { expect_flag_count, expect_flags, expect_settled, flags, paired }

test "dates beyond a step back lose their counterparts, and the flag names both years" {
  notes = "## 10 April 2024 [BS=2080-12-28]\nThe road closed on 15 March [BS=2080-12-02].\n"
    + "## 11 April [BS=2080-12-29]\n## 4 April [BS=2080-12-22]\n"
    + "## 27 March\nWe leave on 30 March.\n## 28 March\n"
  expect paired(notes.replace("27 March", "27 March [BS=2080-12-14]")) == notes
  expect flags(notes) == [27, 30, 28].map(day => "could be 2024-03-{day} AD or 2025-03-{day} AD")
}

test "entries above the first written year are flagged across a step back" {
  notes = "## 10 April\n## 11 April\n## 15 March 2025 [BS=2081-12-02]\n"
    + "## 20 February [BS=2081-11-08]\n## 5 January 2025 [BS=2081-09-21]\n"
  expect_flags(notes, [10, 11].map(day => "could be 2025-04-{day} AD or 2024-04-{day} AD"))
}

test "a weekday gives next year's visit its counterparts" {
  notes = "## 10 April 2024 [BS=2080-12-28]\n## 11 April [BS=2080-12-29]\n"
    + "## Saturday 15 March [BS=2081-12-02]\n## चैत ३ गते [AD=२०२५-०३-१६]\n"
  expect_settled(notes)
}

test "a long diary whose year is only in prose is flagged with both years" {
  notes = "Our permit is dated 1 April 2024 [BS=2080-12-19].\n## 12 April\n## 20 June\n"
    + "## 1 September\n## 15 November\n## 10 January\n## 3 March\n"
  expect_flag_count(notes, 6)
  expect flags(notes)[0] == "could be 2023-04-12 AD or 2024-04-12 AD"
  expect flags(notes)[5] == "could be 2024-03-03 AD or 2025-03-03 AD"
}

test "a deadline keeps its counterpart, and doesn't move the rest of the diary" {
  notes = "## 10 April 2024 [BS=2080-12-28]\nDeadlines:\n\n"
    + "- 3 March 2025 [BS=2081-11-19]: permit expires\n\n## 11 April\nRain.\n\n## 12 April\n"
  expect paired(notes) == notes
  expect flags(notes)[0] == "could be 2025-04-11 AD or 2024-04-11 AD"
}

test "a weekday brings the diary back from a deadline on a wrapped line" {
  notes = "10 April 2024 [BS=2080-12-28]\nThe warden said that the permit expires\n"
    + "3 March 2025 [BS=2081-11-19] unless we renew it.\n\n"
    + "Thursday 11 April [BS=2080-12-29]\nRain.\n\n12 April [BS=2080-12-30]\n"
  expect_settled(notes)
}

test "a jump ahead in a heading, or directly under an entry, carries its year on" {
  notes = "10 May 2023 [BS=2080-01-27]: rain\n8 May 2024 [BS=2081-01-26]: back again\n"
    + "9 May [BS=2081-01-27]: rain\nWe went home.\n"
    + "## 3 March 2025 [BS=2081-11-19]\nSnow.\n## 11 April [BS=2081-12-29]\n"
  expect_settled(notes)
}

test "prose after an old date that begins a line is flagged with both years" {
  notes = """
    ## 10 April 2024 [BS=2080-12-28]
    12 April 2022 [BS=2078-12-29] was the day of the flood. We go there on 15 April.
    ## 11 April 2024 [BS=2080-12-29]
    - 3 March 2022 [BS=2078-11-19]: well dug

    Back on 20 April.
    ## १ बैशाख २०८१ [AD=२०२४-०४-१३]
    २०७९ बैशाख १२ गते [AD=२०२२-०४-२५] बाढी आएको थियो।
    हामी ५ गते फर्कन्छौं।
    """
  expect_flags(notes, [
    "could be 2022-04-15 AD or 2024-04-15 AD",
    "could be 2022-04-20 AD or 2024-04-20 AD",
    "could be 2079-01-05 BS or 2081-01-05 BS; write the month",
  ])
}

test "a weekday settles prose after an old date, and an old heading needs none" {
  expect_settled("""
    ## 11 April 2024 [BS=2080-12-29]
    - 12 April 2022 [BS=2078-12-29]: flood

    We go there on Monday 15 April [BS=2081-01-03].
    ## 20 April 2024 [BS=2081-01-08]
    ## 12 April 2022 [BS=2078-12-29]
    We go there on 15 April [BS=2079-01-02].
    """)
}
