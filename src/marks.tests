fn unmarked(text: Str) -> Text { Text.from_chars(remove_marks(text.char_list())) }

test "a mark is written in either set of digits" {
  new_year = Date { calendar: :bs, year: 2081, month: 1, day: 1 }
  same_day = Date { calendar: :ad, year: 2024, month: 4, day: 13 }
  counterparts = Map.of_pairs([
    (0, Counterpart { date: new_year, digits: :western }),
    (3, Counterpart { date: same_day, digits: :devanagari }),
  ])
  marked = Text.from_chars(add_marks("a, b".char_list(), counterparts))
  expect marked == "a [BS=2081-01-01], b [AD=२०२४-०४-१३]"
  expect unmarked(marked) == "a, b"
}

test "a mark is removed wherever editing has left it" {
  expect unmarked("a[BS=2081-01-01]b") == "ab"
  expect unmarked("a  [BS=2081-01-01]") == "a "
  expect unmarked("a\n[BS=2081-01-01] b") == "a\n b"
  expect unmarked("[AD=2024-04-13] [BS=2081-01-01]") == ""
}

test "the writer's brackets stay" {
  text =
    each("a [2024-04-13]", "a [sic]", "[AD=2024-4-13]", "[ID=2024-04-13]", "[AD=2024-04-13", "")
  expect unmarked(text) == text
}
