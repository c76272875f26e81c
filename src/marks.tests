fn unmarked(text: Str) -> Text { Text.from_chars(remove_marks(text.char_list())) }

test "a mark is written in either set of digits" {
  new_year = Date { calendar: :bs, year: 2081, month: 1, day: 1 }
  same_day = Date { calendar: :ad, year: 2024, month: 4, day: 13 }
  counterparts = Map.of_pairs([
    (0, Counterpart { days: Extent { first: new_year }, digits: :western }),
    (3, Counterpart { days: Extent { first: same_day }, digits: :devanagari }),
  ])
  marked = Text.from_chars(add_marks("a, b".char_list(), counterparts))
  expect marked == "a [BS=2081-01-01], b [AD=२०२४-०४-१३]"
  expect unmarked(marked) == "a, b"
}

test "a mark is removed wherever editing has left it" {
  expect unmarked("a[BS=2081-01-01]b") == "ab"
  expect unmarked("a  [BS=2081-01-01]") == "a "
  expect unmarked("a\n[BS=2081-01-01] b") == "a\n b"
  expect unmarked("[AD=2024-04-13] [BS=2081-01-01]") == "[AD=2024-04-13]"
}

test "a writer's mark stays, even if one of the command's was inside it" {
  expect unmarked("a '[BS=2081-01-01 [AD=2024-04-13]]'") == "a '[BS=2081-01-01]'"
}

test "the writer's brackets stay" {
  text =
    each("a [2024-04-13]", "a [sic]", "[AD=2024-4-13]", "[ID=2024-04-13]", "[AD=2024-04-13", "")
  expect unmarked(text) == text
}

test "a range's mark names its first and last days, and is removed like any other" {
  days = Extent {
    first: Date { calendar: :bs, year: 2080, month: 12, day: 30 },
    last: Date { calendar: :bs, year: 2081, month: 1, day: 3 },
  }

  (digits, expected) = each(
    (Digits.western, "a [BS=2080-12-30..2081-01-03]."),
    (Digits.devanagari, "a [BS=२०८०-१२-३०..२०८१-०१-०३]."),
  )
  counterparts = Map.of_pairs([(0, Counterpart { days, digits })])
  expect Text.from_chars(add_marks("a.".char_list(), counterparts)) == expected
  expect unmarked(expected) == "a."
}

test "a range in any other form is the writer's" {
  text = "a [BS=2080-12-30" + each(".2081-01-03]", "--2081-01-03]", "..03]", "..2081-01-03")
  expect unmarked(text) == text
}
