// Decides whether a date is converted or flagged, given its plausible readings.
import ./calendar { Date, Day, Extent, Table, Weekday, weekday_of }
import ./mentions { Doubt }
import ./readings { Reading }

pub type Verdict =
  | paired(date: Date, counterpart: Extent)  // The `date` of a range is its first day.
  | flagged(Flag)
  | already_paired  // The writer gave it a counterpart.
  | unjudged        // It's in a span, so none of its readings was chosen.

pub type Flag =
  | several(List<Date>)
  | outside_table
  | no_year
  | no_month
  | needs_month(reason: Flag)
  | no_such_day
  | backward_range
  | wrong_weekday(List<Reading>)
  | unclear(Doubt)
  | mismatch(date: Date, counterpart: Extent)
  | damaged_mark
  | in_damaged_mark
  | garbled(counterpart: Extent)

pub fn decide(plausible: [Reading], weekday: Weekday?, last_day: Day?, months: Table) -> Verdict {
  claim if result is :paired(date, counterpart) {
    months.is_whole_pair(date, last_day, counterpart)
  }

  // It never picks one reading when another fits too, or makes one up.
  claim if result is :paired(date, _) {
    plausible.any(reading => reading.fits(weekday)) and every reading in plausible {
      if reading.fits(weekday) { reading.date == date }
    }
  }

  // A date is converted if just one reading fits, and the table covers it.
  claim if plausible.filter(reading => reading.fits(weekday)) is [only] {
    if months.has_days(only.date, last_day) { result is :paired(_, _) }
  }

  fitting = plausible.filter(reading => reading.fits(weekday))
  if fitting is [only] and months.whole_counterpart(only.date, last_day) is some(counterpart) {
    return :paired(only.date, counterpart)
  }

  if fitting is [only] and last_day is some(day) {
    if day <= only.date.day { return :flagged(:backward_range) }
    last = Reading.of(Date { ..only.date, day }, months)
    return :flagged(if last.standing == :nonexistent { :no_such_day } else { :outside_table })
  }

  existing = plausible.filter(reading => reading.standing != :nonexistent)
  if existing.is_empty() {
    :flagged(:no_such_day)
  } else if fitting.is_empty() {
    :flagged(:wrong_weekday(existing))
  } else if fitting.all(reading => months.counterpart(reading.date) is none) {
    :flagged(:outside_table)
  } else {
    :flagged(:several(fitting.map(reading => reading.date)))
  }
}

// Whatever keeps a short date from being read, its month would settle it or show what's wrong.
pub fn Flag.for_short_date(self) -> Flag {
  match self {
    :backward_range | :mismatch(_, _) | :damaged_mark | :in_damaged_mark | :garbled(_) => self
    else => :needs_month(self)
  }
}

pub fn Flag.message(self) -> Text {
  match self {
    :several(dates) => "could be " + shortened(dates.map(date => date.text()), " or ")
    :outside_table => "outside the table"
    :no_year => "no entry is near enough to tell the year"
    :no_month => "unclear which month it's in"
    :needs_month(reason) => "{reason.message()}; write the month"
    :no_such_day => "there's no such day"
    :backward_range => "its second day isn't later; write the month of each"
    :wrong_weekday(readings) =>
      "the weekday doesn't fit: " + shortened(readings.map(with_weekday), " and ")
    :unclear(doubt) => doubt.message
    :mismatch(_, counterpart) if counterpart.last is not none =>
      "what's beside it is another day or range: the range is {counterpart}"
    :mismatch(date, counterpart) => "the date beside it is another day: {date} is {counterpart}"
    :damaged_mark => "its counterpart is damaged; delete that to get a new one"
    :in_damaged_mark => "it's inside a damaged counterpart; delete that"
    :garbled(counterpart) =>
      "what's beside it may be its counterpart, {counterpart}; correct or reword that"
  }
}

fn with_weekday(reading: Reading) -> Text {
  name = "{weekday_of(reading.day).name}"
  "{reading.date} is a {name[..1].upper_ascii()}{name[1..]}"
}

const max_listed = 4

fn shortened(items: [Text], separator: Str) -> Text {
  listed = items.first_items(max_listed).join(separator)
  if items.size > max_listed { "{listed} ({items.size} readings in all)" } else { listed }
}
