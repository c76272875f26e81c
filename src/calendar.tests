import time

const lengths: List<MonthLength> = [31, 32, 31, 32, 31, 30, 30, 30, 29, 29, 30, 30]
  + [31, 32, 31, 32, 31, 30, 30, 30, 29, 30, 29, 31]

fn bs(year: Year, month: Month, day: Day) -> Date { Date { calendar: :bs, year, month, day } }
fn ad(year: Year, month: Month, day: Day) -> Date { Date { calendar: :ad, year, month, day } }

const april_13_2024 = 19_826

fn two_years() -> Table { Table(2080, lengths, bs(2081, 1, 1), april_13_2024) }

test "converts on both sides of the known day, up to the table's edges" {
  months = two_years()
  expect months.counterpart(bs(2081, 1, 1)) == ad(2024, 4, 13)
  expect months.counterpart(ad(2024, 2, 29)) == bs(2080, 11, 17)
  expect months.counterpart(ad(2023, 4, 14)) == bs(2080, 1, 1)
  expect months.counterpart(ad(2025, 4, 13)) == bs(2081, 12, 31)
}

test "a date that doesn't exist or is outside the table has no counterpart" {
  outside = [ad(2023, 4, 13), ad(2025, 4, 14), bs(2079, 12, 30), bs(2082, 1, 1)]
  expect two_years().counterpart(each(outside)) is none
  expect two_years().counterpart(each(bs(2080, 12, 31), ad(2025, 2, 29))) is none
}

test "the known day has to be in the table, and all years have four digits" {
  expect Table(
    2080,
    lengths,
    each(bs(2079, 12, 1), bs(2082, 1, 1), bs(2080, 1, 32)),
    0,
  ) fails :match_not_in_table
  expect Table(9999, lengths, bs(9999, 1, 1), 0) fails :years_out_of_range
  expect Table(2080, lengths, bs(2080, 1, 1), 2_932_800) fails :years_out_of_range
}

expect weekday_of(april_13_2024) == :saturday
expect weekday_of(-1) == :wednesday

test "matches turning both calendars a day at a time" (
  first: MonthLength,
  rest: List<MonthLength>,
) {
  all_lengths = [first] + rest
  months = Table(2000, all_lengths, bs(2000, 1, 1), -9759)
  var today = time.Date { year: 1943, month: 4, day: 14 }, year = 2000, month = 1
  for length in all_lengths {
    for day in 1..=length {
      gregorian = ad(today.year, today.month, today.day)
      expect months.counterpart(bs(year, month, day)) == gregorian
      expect months.counterpart(gregorian) == bs(year, month, day)
      today = today.plus_days(1) else panic("the table ends long before 9999")
    }

    if month == 12 { year += 1 }
    month = month % 12 + 1
  }
}
