import ./sample { team }

const year_2081 = "year 2081 = 31 32 31 32 31 30 30 30 29 30 29 31\n"
const new_year = "match 2081-01-01 BS = 2024-04-13 AD\n"

fn problem_with(text: Str) -> Text {
  _ = parse(text) catch e {
    return if e.line is some(line) { "{line}: {e.message}" } else { e.message }
  }

  "none"
}

test "the sample's years begin on the known new year's days" {
  (year, day) = each((2021, 14), (2022, 14), (2023, 14), (2024, 13), (2025, 14), (2026, 14))
  expect team().months.counterpart(Date { calendar: :bs, year: year + 57, month: 1, day: 1 })
    == Date.of(:ad, year, 4, day)
}

test "lines may come in any order, with either digits, commas and comments" {
  text = "\u{feff}MATCH 2024-05-14 ad = २०८१-२-१ BS # known\r\n\r\n"
    + "year २०८१ = ३१,32,31,32,31,30,30,30,29,30,29,31"
  expect parse(text).months == parse(year_2081 + new_year).months
}

test "the team can spell weekdays, eras and labels too" {
  known = team("weekday Saturday = Sani\nera bs = VS\nlabel = Camp").names
  expect known.meaning("sani") == :weekday(:saturday)
  expect known.meaning("vs") == :era(:bs) and known.meaning("camp") == :label
}

test "a year of an unusual length gets a warning" {
  expect team().warnings.is_empty()
  expect parse(new_year + "year 2081 =" + " 30".repeat(12)).warnings
    == [Problem { line: 2, message: "warning: the year 2081 has 360 days, so check its months" }]
}

test "a mistake in the table is refused" {
  expect problem_with(new_year) == "there's no year line"
  expect problem_with(year_2081 + year_2081) == "2: the year 2081 is listed twice"
  expect problem_with(year_2081 + year_2081.replace("2081", "2083") + new_year)
    == "the year 2082 is missing"
  expect problem_with("year 10000 = 31") == "1: \"10000\" isn't a year"
  expect problem_with("year 2081 = 31 32") == "1: expected 12 month lengths, but found 2"
  expect problem_with("year 2081 = 33") == "1: a month has 29 to 32 days, and not \"33\""
}

test "a mistake in the matching day is refused" {
  expect problem_with(year_2081) == "there's no match line"
  expect problem_with(new_year + new_year) == "2: there can only be one match"
  expect problem_with(each("match 2081-01-01 BS = 2024-04-13 BS", "match 2081-01-01 = 2024-04-13"))
    == "1: expected a line like: match 2081-01-01 BS = 2024-04-13 AD"
  expect problem_with("match 2081-01-01 BS = 2023-02-29 AD")
    == "1: there's no such day as 2023-02-29 AD"
  expect problem_with(year_2081 + "match 2081-01-32 BS = 2024-05-14 AD")
    == "2: the table has no such day as 2081-01-32 BS"
  expect problem_with(year_2081 + "match 2081-01-01 BS = 9999-12-01 AD")
    == "2: this puts the table outside the Gregorian years 0 to 9999"
}

test "any other mistake is refused" {
  expect problem_with("Baisakh") == "1: expected a setting with an = in it"
  expect problem_with("weekday 8 = x") == "1: there's no setting called \"weekday 8\""
  expect problem_with("reach = 181") == "1: the reach is from 1 to 180 days"
  expect problem_with("order = dmy") == "1: the order is day-first, month-first or year-first"
  expect problem_with("bs 13 = x") == "1: a month's number is from 1 to 12"
  expect problem_with("bs 1 = a, B1") == "1: \"B1\" has to be made of letters, dots and spaces"
  expect problem_with("bs 1 = Sun") == "1: \"Sun\" already means something else"
}
