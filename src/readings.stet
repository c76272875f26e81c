// A reading is a whole date that a mention may stand for.
import ./calendar { Calendar, Date, Table, Weekday, days_in_short_year, months_since, weekday_of }
import ./mentions { Mention, Shape, first_likely_year, last_likely_year }

// Dates outside the table, and even ones like 31 April, are readings too, with an estimated `day`.
// Otherwise a date that the writer meant would lose to some other year's that happens to convert.
pub data Reading { date: Date, day: Int, standing: Standing }
pub type Standing = exact | beyond_table | nonexistent

// The days from `first` to `last`, including both.
pub data DaySpan { first: Int, last: Int }

pub fn DaySpan.has(self, day: Int) -> Bool { @first <= day <= @last }

pub fn DaySpan.distance_to(self, day: Int) -> Int { max(max(@first - day, day - @last), 0) }

// It has `day`, or about the same day of another year.
pub fn DaySpan.has_time_of_year(self, day: Int) -> Bool {
  (day - @first).floor_mod(days_in_short_year) <= @last - @first
}

pub fn DaySpan.widened(self, days: Int) -> DaySpan {
  DaySpan { first: @first - days, last: @last + days }
}

pub fn DaySpan.inside(self, other: DaySpan) -> DaySpan {
  DaySpan { first: max(@first, other.first), last: min(@last, other.last) }
}

pub fn DaySpan.joined(self, other: DaySpan?) -> DaySpan {
  more = other else return self
  DaySpan { first: min(@first, more.first), last: max(@last, more.last) }
}

// An entry that's a range counts as any of its days. These are its days, if it starts in this span.
pub fn DaySpan.through(self, mention: Mention) -> DaySpan { @stretched(mention.extra_days()) }

// These are the days that it may start on, and still have a day in this span.
pub fn DaySpan.starts_for(self, mention: Mention) -> DaySpan { @stretched(-mention.extra_days()) }

fn DaySpan.stretched(self, days: Int) -> DaySpan {
  DaySpan { first: @first + min(days, 0), last: @last + max(days, 0) }
}

pub fn span_of(found: [Reading]) -> DaySpan? {
  DaySpan {
    first: (try found.min_by(reading => reading.day)).day,
    last: (try found.max_by(reading => reading.day)).day,
  }
}

pub fn span_of_table(months: Table) -> DaySpan {
  DaySpan { first: months.first_day(), last: months.last_day() }
}

// The average month is 30.438 days, in both calendars.
const days_per_1000_months = 30_438

pub fn Reading.of(date: Date, months: Table) -> Reading {
  if months.day_of(date) is some(day) { return Reading { date, day, standing: :exact } }
  if months.day_of(Date { ..date, day: 1 }) is some(start) {
    return Reading { date, day: start + date.day - 1, standing: :nonexistent }
  }

  month = months_since(months.first_year, date)
  edge = if month < 0 { 0 } else { months.month_count() }
  estimate = months.starts[edge] + (month - edge) * days_per_1000_months / 1000
  Reading { date, day: estimate + date.day - 1, standing: :beyond_table }
}

// The days that an entry counts as, if this is its reading.
pub fn Reading.days(self, entry: Mention) -> DaySpan {
  DaySpan { first: @day, last: @day }.through(entry)
}

// The days of the `count` months that begin with this reading.
pub fn Reading.period(self, count: Int, months: Table) -> DaySpan {
  end = @date.month - 1 + count
  next = Date { ..@date, year: @date.year + end / 12, month: end % 12 + 1 }
  DaySpan { first: @day, last: Reading.of(next, months).day - 1 }
}

pub fn Reading.years_later(self, count: Int, months: Table) -> Reading {
  if count == 0 {
    self
  } else {
    Reading.of(Date { ..@date, year: @date.year + count }, months)
  }
}

pub fn has_anniversary(among: [Reading], reading: Reading) -> Bool {
  among.any(other => other.date == Date { ..reading.date, year: other.date.year })
}

// Beyond the table, nothing can be ruled out.
pub fn Reading.fits(self, weekday: Weekday?) -> Bool {
  match @standing {
    :exact => weekday is none or weekday == weekday_of(@day)
    :beyond_table => true
    :nonexistent => false
  }
}

pub spec fn Reading.is_of(self, mention: Mention, months: Table) -> Bool {
  mention.allows(@date)
    and if months.day_of(@date) is some(day) {
      @standing == :exact and @day == day
    } else if months.day_of(Date { ..@date, day: 1 }) is none {
      @standing == :beyond_table
    } else {
      @standing == :nonexistent
    }
}

// Lists the readings that fall in `days`. A date that's unclear has none.
pub fn within(days: DaySpan, mention: Mention, months: Table) -> List<Reading> {
  claim every reading in result { reading.is_of(mention, months) }

  if mention.role is :unclear(_) { return [] }
  span = days.starts_for(mention)
  var found = List<Reading>()
  for shape in mention.shapes {
    first_year = max(rough_year(span.first, shape.calendar, months) - 1, first_likely_year)
    last_year = min(rough_year(span.last, shape.calendar, months) + 1, last_likely_year)
    for year in first_year..=last_year {
      date = shape.in_year(year) else continue
      reading = Reading.of(date, months)
      if span.has(reading.day) { found.push(reading) }
    }
  }

  found
}

// Lists the readings on these dates.
pub fn among(dates: [Date], mention: Mention, months: Table) -> List<Reading> {
  claim every reading in result { reading.is_of(mention, months) }

  dates.filter(date => mention.may_be(date)).map(date => Reading.of(date, months))
}

// Adds the other ways to take the same parts, in the same calendar: 9 March for 3 September.
pub fn with_rivals(found: [Reading], mention: Mention, months: Table) -> List<Reading> {
  claim every reading in result { reading.is_of(mention, months) }

  var dates = Set<Date>()
  for reading in found {
    for shape in mention.shapes {
      if shape.calendar != reading.date.calendar { continue }
      year = match shape.year {
        :full(written) => written
        :short(written) => reading.date.year / 100 * 100 + written
        :omitted => reading.date.year
      }

      dates.add(Date { calendar: shape.calendar, year, month: shape.month, day: shape.day })
    }
  }

  dates.map(date => Reading.of(date, months))
}

// Adds the readings in `span` that differ from one of those found only in their year.
pub fn with_anniversaries(
  found: [Reading],
  span: DaySpan,
  mention: Mention,
  months: Table,
) -> List<Reading> {
  proved require every reading in found { reading.is_of(mention, months) }

  claim every reading in result { reading.is_of(mention, months) }

  found + within(span, mention, months)
    .filter(reading => has_anniversary(found, reading) and not found.has(reading))
}

// The year that `day` is in, or one beside it.
fn rough_year(day: Int, calendar: Calendar, months: Table) -> Int {
  if calendar == :ad {
    return 1970 + (day * 1000 / days_per_1000_months).floor_div(12)
  }

  nearest = max(months.starts.partition_point(start => start <= day) - 1, 0)
  month = nearest + (day - months.starts[nearest]) * 1000 / days_per_1000_months
  months.first_year + month.floor_div(12)
}
