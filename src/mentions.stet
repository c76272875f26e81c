// A mention is a date in the notes, and what it says by itself. This module finds them, starting
// from `find` in search.stet. It doesn't choose among their readings.
part file_names
part hints
part layout
part line_tokens
part month_clues
part named_dates
part numeric_dates
part ranges
part search
part sentence_years
part sentences
part short_dates
part weekdays

import ./calendar { Calendar, Date, Day, Extent, Month, Weekday, Year }
import ./code { hidden, may_be_code }
import ./digits { Digits, is_digit }
import ./names { Meaning, NamedMonth, Names, is_postposition, is_word_char }
import ./setup { Order, Setup }
import ./stretches { Stretch, lines_in, lines_of }
import ./tokens { Number, RangeWord, Token }

// A short year is its last two digits.
pub type WrittenYear = full(Year) | short(ShortYear) | omitted
pub type ShortYear = Int where 0 <= it <= 99

// Four digits outside this range could as well be a time, a height or a count.
pub const first_likely_year = 1800
pub const last_likely_year = 2299

// One way to take the parts of a date.
pub data Shape { calendar: Calendar, year: WrittenYear, month: Month, day: Day }

// Returns none if the writer gave another year.
pub fn Shape.in_year(self, year: Int) -> Date? {
  is_allowed = match @year {
    :full(written) => year == written
    :short(written) => year % 100 == written
    :omitted => true
  }

  if is_allowed { Date.of(@calendar, year, @month, @day) } else { none }
}

// Why it's unclear which parts make up a date.
pub table Doubt    | message: Str {
  stray_number     | "unclear which numbers are part of the date; set the others off with a colon"
  range            | "a range of days; write each date in full"
  fraction         | "could be a date or a fraction; put a colon after a date"
  split_year       | "its year may be on another line; put the whole date on one"
  other_year       | "its year is given in words; write it in figures"
  misspelled_month | "the word before it may be a misspelled month"
}

pub type Role =
  | day
  | unclear(Doubt)
  | period(months: Int)  // "April 2024" only tells its neighbors the year.
  | bare_figures         // "18/4" in prose only counts as the counterpart of a date beside it.

pub data Mention {
  line: Int,
  start: Int,  // These two count characters from the start of the notes.
  end: Int,
  role: Role,
  shapes: List<Shape>,
  last_day: Day? = none,  // A range's shapes and weekday are those of its first day.
  weekday: Weekday? = none,
  digits: Digits = :western,
  is_entry: Bool = false,        // It dates an entry, and isn't just spoken of in one.
  may_be_wrapped: Bool = false,  // The line above broke off at a word such as "on".
  is_short: Bool = false,        // It names no month.
  is_in_heading: Bool = false,
  footing: Footing = :firm,
  hints: List<Hint> = [],
  nearest_hints: List<Hint> = [],  // No hint settles its year unless all of these agree.
  is_in_sentence: Bool = false,    // It has no year, and is in prose, though it may begin a line.
  month_clues: MonthClues = MonthClues {},
}

pub fn Mention.needs_counterpart(self) -> Bool { @role is :day | :unclear(_) }

pub fn Mention.is_full_entry(self) -> Bool { @is_entry and not @is_short }

pub fn Mention.has_year(self) -> Bool {
  @role != :bare_figures and @shapes.any(shape => shape.year != :omitted)
}

fn Mention.lacks_year(self) -> Bool { @role is :day | :unclear(:other_year) and not @has_year() }

pub fn Mention.is_in_prose(self) -> Bool { not @is_entry or @is_in_sentence }

pub fn Mention.has_year_in_sentence(self) -> Bool {
  @is_in_sentence and (@role == :unclear(:other_year) or not @nearest_hints.is_empty())
}

// How many days an entry runs on beyond its first. It's negative if its range is backward.
pub fn Mention.extra_days(self) -> Int {
  if @is_full_entry() and @last_day is some(last) and @shapes.first() is some(shape) {
    last - shape.day
  } else {
    0
  }
}

// `date` contradicts nothing that the writer wrote.
pub spec fn Mention.allows(self, date: Date) -> Bool {
  any shape in @shapes {
    (shape.calendar, shape.month, shape.day) == (date.calendar, date.month, date.day)
      and (if shape.year is :full(year) { year == date.year })
      and (if shape.year is :short(year) { year == date.year % 100 })
  }
}

pub fn Mention.may_be(self, date: Date) -> Bool {
  claim result == @allows(date)

  @shapes.any(shape => shape.in_year(date.year) == date)
}

// A range only allows a range, and then both its days have to agree.
pub spec fn Mention.allows_whole(self, days: Extent) -> Bool {
  @allows(days.first)
    and if @last_day is some(day) {
      days.last == Date { ..days.first, day }
    } else {
      days.last is none
    }
}

pub fn Mention.may_be_whole(self, days: Extent) -> Bool {
  claim result == @allows_whole(days)

  @may_be(days.first) and days.last == @last_day.map(day => Date { ..days.first, day })
}

// Returns the dates that start in `stretch`.
fn mentions_in(stretch: Stretch, found: [Mention]) -> [Mention] {
  (first, next) = positions_in(stretch, found)
  found[first..next]
}

fn positions_in(stretch: Stretch, found: [Mention]) -> (Int, Int) {
  (
    found.partition_point(date => date.start < stretch.start),
    found.partition_point(date => date.start < stretch.end),
  )
}

// Finds the first date after `stretch`, going on from the position `first`. On a pass through all
// the notes, that's quicker than searching afresh for each stretch.
fn position_after(stretch: Stretch, first: Int, found: [Mention]) -> Int {
  first + (found[first..].find_where(date => date.start >= stretch.end) else found.size - first)
}
