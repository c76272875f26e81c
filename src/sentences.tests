// Where a sentence that's searched for a month differs from one that's searched for a year.
import ./checks { expect_flag_count, expect_flags, expect_month_flags, expect_settled }

const day_heading = "## 12 Baisakh 2081 [AD=2024-04-24]\n"

test "a blank line of a quotation ends the search for a year, but not for a month" {
  notes = """
    ## 12 Baisakh 2081 [AD=2024-04-24]
    > dug in 2022
    >
    > बैठक १५ गते [AD=२०२४-०४-२७]

    > असारमा रोपाइँ
    >
    > बैठक १६ गते
    """
  expect_flags(notes, ["unclear which month it's in; write the month"])
}

test "so does a heading, a row or a list item in a quotation" {
  notes = day_heading + each("> # !\n> ", "> | ! |\n> ", "> !\n> - ") + "बैठक १६ गते"
  expect_settled(notes.replace("!", "dug last year") + " [AD=२०२४-०४-२८]")
  expect_month_flags(notes.replace("!", "dug in Asar"), 1)
}

test "a year is seen from an entry's first line, and a month isn't" {
  notes = day_heading + "13 Baisakh [AD=2024-04-25]: dug in !\nबैठक १६ गते"
  expect_month_flags(notes.replace("!", "2022"), 1)
  expect_settled(notes.replace("!", "Asar") + " [AD=२०२४-०४-२८]")
}

test "a month is seen from an entry's first line, if figures come before its date" {
  notes = day_heading + "15.01.81, 13 Baisakh [AD=2024-04-25]: dug in Asar\nबैठक १६ गते"
  expect_month_flags(notes, 1)
}

test "a line that breaks off passes its month to a date before a comma, and not its year" {
  expect_month_flags(day_heading + "In Asar it came on\n१६ गते, at dawn", 1)
  expect_settled(day_heading + "In 2022 it came on\n१६ गते [AD=२०२४-०४-२८], at dawn")
}

test "a year is seen past a full date that begins a line, and a month isn't" {
  expect_flag_count(day_heading + "In 2022 it came\n13 Baisakh and left १६ गते", 2)
  expect_settled(
    day_heading + "In Asar it came\n13 Baisakh [AD=2024-04-25] and left १६ गते [AD=२०२४-०४-२८]"
  )
}

test "a year that's straight beside a date is seen even from the next entry's line" {
  expect_flag_count(
    day_heading + "We came on 25 April\n**2022**: 26 April 2024 [BS=2081-01-14]: rain",
    1,
  )
}
