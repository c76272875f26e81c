// Converts between Bikram Sambat and Gregorian dates. The two meet in day numbers, which count from
// January 1, 1970.
import time

pub table Calendar | era: Str {
  bs               | "BS"
  ad               | "AD"
}

pub type Year = Int where 0 <= it <= 9999
pub type Month = Int where 1 <= it <= 12
pub type Day = Int where 1 <= it <= 32
pub type MonthLength = Int where 29 <= it <= 32

// In either calendar, a date comes round again after one of these counts of days.
pub const days_in_short_year = 365
pub const days_in_long_year = 366

// A date as someone may write it. Its month may be too short for its day.
pub data Date { calendar: Calendar, year: Year, month: Month, day: Day }

pub Date is Shown {
  fn text(self) -> Text {
    "{@year.zero_pad(4)}-{@month.zero_pad(2)}-{@day.zero_pad(2)} {@calendar.era}"
  }
}

pub fn Date.of(calendar: Calendar, year: Int, month: Int, day: Int) -> Date? {
  Date { calendar, year: try Year.of(year), month: try Month.of(month), day: try Day.of(day) }
}

// One day, or the first and last days of a range.
pub data Extent { first: Date, last: Date? = none }

pub spec fn Extent.is_in_one_calendar(self) -> Bool {
  if @last is some(last) { last.calendar == @first.calendar }
}

pub Extent is Shown {
  fn text(self) -> Text {
    if @last is some(last) { "{@first} to {last}" } else { "{@first}" }
  }
}

pub type Weekday = sunday | monday | tuesday | wednesday | thursday | friday | saturday

// Day 0 was a Thursday.
pub fn weekday_of(day: Int) -> Weekday { Weekday.all[(day.floor_mod(7) + 4) % 7] }

// The Bikram Sambat months that the team's table covers, from the first month of `first_year`.
// `starts` has the day on which each begins, and then the day after the last one ends.
pub type Table { pub readonly first_year: Year, pub readonly starts: List<time.DayNumber> }
  claim @starts.size >= 2 and @first_year * 12 + @starts.size - 1 <= 120_000
  claim every i in 0..@starts.size {
    every j in 0..i { @starts[j] < @starts[i] }
  }
  claim every i in 1..@starts.size { 29 <= @starts[i] - @starts[i - 1] <= 32 }

pub type TableError = match_not_in_table | years_out_of_range

// Counts the months from the start of `first_year` to the month of `date`.
pub fn months_since(first_year: Year, date: Date) -> Int {
  (date.year - first_year) * 12 + date.month - 1
}

// Lays the months end to end, so that the Bikram Sambat date `known` falls on `known_day`.
pub fn Table.new(
  first_year: Year,
  lengths: [MonthLength],
  known: Date,
  known_day: time.DayNumber,
) -> Table {
  require known.calendar == :bs

  claim if succeeds { result.day_of(known) == known_day }
  claim if succeeds {
    result.first_year == first_year and result.starts.size == lengths.size + 1
  }

  claim if succeeds {
    every i in 0..lengths.size { result.starts[i + 1] - result.starts[i] == lengths[i] }
  }

  known_month = months_since(first_year, known)
  known_length = lengths.get(known_month) else fail TableError.match_not_in_table
  if known.day > known_length { fail TableError.match_not_in_table }
  if first_year * 12 + lengths.size > 120_000 { fail TableError.years_out_of_range }

  first_day = known_day - (known.day - 1) - lengths[..known_month].sum(days => Int(days))
  var starts = List<time.DayNumber>()
  starts.push(time.DayNumber.of(first_day) else fail TableError.years_out_of_range)
  for month, length in lengths {
    invariant starts.size == month + 1
    invariant every i in 0..=month { starts[i] == first_day + lengths[..i].sum(days => Int(days)) }

    starts.push(time.DayNumber.of(starts[month] + length) else fail TableError.years_out_of_range)
  }

  Table { first_year, starts }
}

pub fn Table.month_count(self) -> Int { @starts.size - 1 }
pub fn Table.first_day(self) -> Int { @starts[0] }
pub fn Table.last_day(self) -> Int { @starts[@month_count()] - 1 }
pub fn Table.covers(self, day: Int) -> Bool { @first_day() <= day <= @last_day() }

// Returns none if there's no such date, or if it's a Bikram Sambat date outside the table.
pub fn Table.day_of(self, date: Date) -> Int? {
  match date.calendar {
    :ad => (try time.Date.of(date.year, date.month, date.day)).day_number()
    :bs => {
      month = months_since(@first_year, date)
      if not (0 <= month < @month_count()) { return none }
      day = @starts[month] + date.day - 1
      if day < @starts[month + 1] { day } else { none }
    }
  }
}

fn Table.date_on(self, day: time.DayNumber, calendar: Calendar) -> Date {
  require @covers(day)

  claim result.calendar == calendar and @day_of(result) == day

  match calendar {
    :ad => {
      date = time.Date.from_day_number(day)
      Date { calendar, year: date.year, month: date.month, day: date.day }
    }
    :bs => {
      month = @starts.partition_point(start => start <= day) - 1
      year = @first_year + month / 12
      Date { calendar, year, month: month % 12 + 1, day: day - @starts[month] + 1 }
    }
  }
}

// The two dates are in different calendars, and name one day that the table covers.
pub spec fn Table.is_pair(self, one: Date, other: Date) -> Bool {
  one.calendar != other.calendar
    and @day_of(one) is some(day)
    and @covers(day)
    and @day_of(other) == day
}

// Returns the same day in the other calendar.
pub fn Table.counterpart(self, date: Date) -> Date? {
  claim never panics
  claim if result is some(other) { @is_pair(date, other) }
  claim (result is not none) == (@day_of(date) is some(day) and @covers(day))

  day = try @day_of(date)
  if not @covers(day) { return none }
  @date_on(day, if date.calendar == :bs { :ad } else { :bs })
}

// `other` names exactly the day `first`, or the range from there to `last_day` of its month.
pub spec fn Table.is_whole_pair(self, first: Date, last_day: Day?, other: Extent) -> Bool {
  @is_pair(first, other.first) and match (last_day, other.last) {
    (some(day), some(last)) => day > first.day and @is_pair(Date { ..first, day }, last)
    (none, none) => true
    else => false
  }
}

pub spec fn Table.has_date(self, date: Date) -> Bool { @day_of(date) is some(day) and @covers(day) }

pub spec fn Table.has_days(self, first: Date, last_day: Day?) -> Bool {
  @has_date(first)
    and if last_day is some(day) { day > first.day and @has_date(Date { ..first, day }) }
}

// Converts a day, or all of a range that goes on to `last_day` of its month.
pub fn Table.whole_counterpart(self, first: Date, last_day: Day?) -> Extent? {
  claim if result is some(other) { @is_whole_pair(first, last_day, other) }
  claim (result is not none) == @has_days(first, last_day)

  start = try @counterpart(first)
  day = last_day else return Extent { first: start }
  if day <= first.day { return none }
  Extent { first: start, last: try @counterpart(Date { ..first, day }) }
}

// Two Bikram Sambat dates never fall on one day.
pub proof fn days_are_not_shared(months: Table, one: Date, other: Date) {
  require one.calendar == :bs and other.calendar == :bs
  require months.day_of(one) is not none and months.day_of(one) == months.day_of(other)

  claim one == other
}
