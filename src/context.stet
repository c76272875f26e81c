// Works out which readings of one date are plausible, given its neighbors.
import ./mentions { Hint, Mention }
import ./readings { Reading, Span, has_anniversary, span_of_table }
import ./setup { Setup }

// The nearest entry on one side that could be placed in time.
pub data Neighbor {
  days: Span,
  bond: Bond,
  heading: Span? = none,      // the period that it's under, until an entry falls outside that
  interrupted: Span? = none,  // where the entries would go on, if a jump away was only an aside
}

pub type Bond =
  | heading  // It's a period, such as "April 2024".
  | adjacent
  | distant  // An entry in between couldn't be placed, so any amount of time may have passed.

pub data Context {
  before: Neighbor? = none,
  after: Neighbor? = none,
  is_undated: Bool = false,  // No date in the file has a year.
}

// An entry may be written up this many days late, and so be out of order.
const days_out_of_order = 7

const year = 366

// One year number names times that are 57 years apart in the two calendars. A reading that misses
// the table by less than this is still a rival to one that's in it.
const table_margin = 20 * year

const all_time = Span { first: -20_000 * year, last: 20_000 * year }

pub fn Context.plausible(self, mention: Mention, setup: Setup) -> List<Reading> {
  claim every reading in result { reading.is_of(mention, setup.months) }

  var found = @under_heading(@near_neighbors(mention, setup), mention, setup)
  for span in @rival_spans(found, mention, setup) {
    found = readings.with_anniversaries(found, span, mention, setup.months)
  }

  found
}

// The other times that the date may be in, besides those of the readings that were found.
fn Context.rival_spans(self, found: [Reading], mention: Mention, setup: Setup) -> List<Span> {
  var spans = mention.hints.flat_map(hint => hinted_spans(hint, mention, setup))
  if spans.any(span => found.any(reading => span.has(reading.day))) { spans.clear() }
  if @before?.interrupted is some(span) { spans.push(span) }
  spans
}

fn hinted_spans(hint: Hint, mention: Mention, setup: Setup) -> List<Span> {
  shapes = match hint {
    :years(written, _) => mentions.new_years_days(written)
    :range_end(end) => end
  }

  Context {}.near_neighbors(Mention { ..mention, shapes, hints: [] }, setup)
    .map(reading => match hint {
      :years(_, count) => reading.period(12 * count, setup.months)
      :range_end(_) => Span {
        first: reading.day + setup.reach - year,
        last: reading.day + setup.reach,
      }
    })
}

// A heading's year is always plausible, and is the only one if it keeps the entries in order.
fn Context.under_heading(self, near: [Reading], mention: Mention, setup: Setup) -> List<Reading> {
  proved require every reading in near { reading.is_of(mention, setup.months) }

  claim every reading in result { reading.is_of(mention, setup.months) }

  before = @before else return near
  heading = before.heading else return near
  inside = readings.within(heading, mention, setup.months)
  in_order = inside.filter(reading => before.bond != :distant and before.precedes(reading))
  if near.is_empty() { return in_order }

  outside = near.filter(reading => not heading.has(reading.day))
  inside.filter(reading => near.has(reading) or has_anniversary(outside, reading))
    + outside.filter(reading => not has_anniversary(in_order, reading))
}

fn Neighbor.precedes(self, reading: Reading) -> Bool {
  reading.day >= @days.first - days_out_of_order
}

// The days that the next entry may be on, if it's in order and within reach.
pub fn Neighbor.days_ahead(self, reach: Int) -> Span {
  Span { first: @days.first - days_out_of_order, last: @days.last + reach }
}

fn Context.near_neighbors(self, mention: Mention, setup: Setup) -> List<Reading> {
  claim every reading in result { reading.is_of(mention, setup.months) }

  if @between() is some(span) {
    found = readings.within(span, mention, setup.months)
    if not found.is_empty() { return found }
  }

  // Being near a neighbor settles the calendar and the year, but not which number is the month.
  for span in @spans_to_search(mention, setup) {
    found = readings.within(span, mention, setup.months)
    if not found.is_empty() { return readings.with_rivals(found, mention, setup.months) }
  }

  // With nothing else to go by, a weekday chooses among the table's years.
  if not @is_undated or mention.weekday is none { return [] }
  readings.within(span_of_table(setup.months), mention, setup.months)
    .filter(reading => reading.fits(mention.weekday))
}

// Lists where the date may be, likeliest first. It takes more evidence to look further away.
fn Context.spans_to_search(self, mention: Mention, setup: Setup) -> List<Span> {
  var spans = List<Span>()
  if @around() is some(span) {
    if @is_close() { spans.push(span.widened(setup.reach)) }
    if mention.has_year() or mention.weekday is not none { spans.push(span.widened(year)) }
  }

  if mention.has_year() {
    spans.push(span_of_table(setup.months).joined(@around()).widened(table_margin))
    spans.push(all_time)
  }

  spans
}

// The days that the order of the entries leaves for this one.
fn Context.between(self) -> Span? {
  before = try @before
  if before.bond == :heading { return before.days }
  after = try @after
  if before.days.first > after.days.last { return none }
  before.days.joined(after.days).widened(days_out_of_order)
}

fn Context.around(self) -> Span? {
  if @before is some(before) { before.days.joined(@after?.days) } else { @after?.days }
}

fn Context.is_close(self) -> Bool {
  match (@before, @after) {
    (some(_), some(_)) => true
    (some(before), none) => before.bond != :distant
    (none, some(after)) => after.bond == :adjacent
    (none, none) => false
  }
}

// Returns the days that the date may be on, if they're few enough to place its neighbors by. A date
// that's flagged may do that too, as when it's outside the table or has the wrong weekday.
pub fn Context.place(self, mention: Mention, setup: Setup) -> Span? {
  var likely = @plausible(mention, setup)
  if likely.any(reading => reading.fits(mention.weekday)) {
    likely.retain(reading => reading.fits(mention.weekday))
  }

  first = try likely.min_by(reading => reading.day)
  last = try likely.max_by(reading => reading.day)
  if last.day - first.day > setup.reach { return none }
  days = Span { first: first.day, last: last.day }
  if mention.role is :period(count) { days.joined(last.period(count, setup.months)) } else { days }
}
