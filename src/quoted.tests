// Pairs whose other date is in a span, or in a bracket that the writer typed.
import ./almanac { Style, days_in_table }
import ./checks { expect_flag_count, expect_flags, expect_settled, flags }

test "a date whose own counterpart is in a span gains no other" {
  expect_settled(
    each(
      "1 Baisakh 2081 (`2024-04-13`)",
      "1 Baisakh 2081\n`(Sat 13 April)`",
      "`१ गते` = 13 April 2024",
      "| 1 Baisakh 2081 | `13/4` |",
      "13-15 April 2024 (`1-3 Baisakh`)",
      "1 Baisakh to 3 Baisakh 2081 (`13 April` to `15 April`)",
      "1 Baisakh 2081 `plot 7` (13 April)",
    )
  )
}

test "a date whose counterpart in a span is another day is flagged" {
  line = each(
    "1 Baisakh (`2024-04-14`)",
    "1 Baisakh (`14 April 2023`)",
    "`14 April 2023` = 1 Baisakh",
    "30 Chait, 1 Baisakh, 3 Baisakh (`12 April`, `14 April`, `15 April`)",
  )
  notes = "## 10 April 2024 [BS=2080-12-28]\n{line}"
  expect_flags(notes, ["the date beside it is another day: 2081-01-01 BS is 2024-04-13 AD"])
}

test "any other span is no counterpart, and makes no wrong pair" {
  line = each(
    "@ (`2081-01-01`)",
    "@ (`2081-01-02`)",
    "@, `2024-04-14`",
    "@ (`export --since 2024-04-13`)",
    "@: `2024-04-13 10:30`",
    "@: we typed `2024-04-13`",
    "@\n`2024-04-13`",
    "@\n```\n`(2024-04-13)`\n```",
  )
  expect_settled(
    "## 10 April 2024 [BS=2080-12-28]\n" + line.replace("@", "1 Baisakh [AD=2024-04-13]")
  )
}

expect flags("1 Baisakh (`13 April 2024`)") == ["no entry is near enough to tell the year"]

test "a date before a writer's bracket gains no other, and is flagged just if that's wrong" (
  day: u16,
  style: Style,
  is_right: Bool,
) {
  offset = Int(day) % (days_in_table - 1)
  bracket = style.mark(if is_right { offset } else { offset + 1 })
  for layout in ["@ \"!\"", "'@'!", "@ `!`", "**@** (“!”)", "@ `'!'`", "@ = `!`", "! (@)"] {
    notes = layout.replace("@", style.date(offset)).replace("!", bracket.trim())
    expect_flag_count(notes, if is_right { 0 } else { 1 })
  }
}

test "a date straight before a writer's bracket gains no other, whatever that holds" {
  bracket = each("[AD=2024-04-13]", "[BS=2081-13-45]", "[BS=2081-01-01..2081-01-03]")
  notes = "13 April 2024 '{bracket}'"
  expect_flag_count(notes, 1)
}

test "a writer's bracket is only the counterpart of a date beside it, and gives none a year" {
  expect_settled(
    each(
      "12-15 April 2024 \"[BS=2080-12-30..2081-01-03]\"",
      "We left on 13 April 2024\n`[BS=2081-01-01]`",
      "[BS=2081-01-01] 13 April 2024: fair\n14 April [BS=2081-01-02]",
      "## 10 April 2024 [BS=2080-12-28]\n`[BS=2081-01-01]` is the form.",
      "## 13 April 2024 [BS=2081-01-01]\n\n[BS=2081-01-01] New year fair.",
      "13 April 2024 [BS=2081-01-01] (`grep '[BS=2081-01-01]' notes`)",
      "On 13 April 2024 [BS=2081-01-01] it wrote \"[BS=2081-01-01]\".",
      "10 April 2024 [BS=2080-12-28]\nIt wrote '[AD=2022-04-13]' on 12 April [BS=2080-12-30].",
    )
  )
}

test "two dates in spans may be the counterparts of two under an entry" {
  notes = """
    ## 10 April 2024 [BS=2080-12-28]
    Away 1 Baisakh to 3 Baisakh 2081 (`13 April` to `15 April`).

    Visits: 30 Chait, 1 Baisakh, 3 Baisakh (`12 April`, `14 April`, `15 April`).
    """
  expect_flags(notes, ["the date beside it is another day: 2081-01-01 BS is 2024-04-13 AD"])
}

test "a writer's bracket doesn't date its entry" {
  notes = """
    ## 10 April 2022 [BS=2078-12-27]

    [BS=2081-01-01] Fair. Back on 15 April [BS=2079-01-02].

    ## 13 April 2024 "[BS=2081-01-01]"
    ## 14 April 2024 "[BS=2081-01-01]"
    """
  expect_flags(notes, [
    "what's beside it may be its counterpart, 2081-01-02 BS; correct or reword that",
  ])
}
