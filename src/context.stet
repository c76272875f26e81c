// Works out which readings of one date are plausible, given its neighbors.
part steps

import ./calendar { Date, days_in_long_year }
import ./mentions { Hint, Mention, Side }
import ./readings { Reading, DaySpan, has_anniversary, span_of, span_of_table }
import ./setup { Setup }

// The nearest entry on one side that could be placed in time.
pub data Neighbor {
  days: DaySpan,
  bond: Bond,
  heading: DaySpan? = none,  // the period that it's under, until an entry falls outside that
  trail: Trail? = none,      // This is none if the year only comes from prose.
}

pub type Bond =
  | heading  // It's a period, such as "April 2024".
  | adjacent
  | distant  // An entry in between couldn't be placed, so any amount of time may have passed.

pub data Context {
  before: Neighbor? = none,
  after: Neighbor? = none,
  is_undated: Bool = false,  // No date in the file has a year.
  year_from: Side? = none,  // where the written years are, if they're all on one side of this entry
  is_past_step: Bool = false,  // Its year came across a step back.
  is_second_date: Bool = false,  // It shares its entry with the date before it.
  before_jumps: List<DaySpan> = [],  // where the entries were, if a jump was only an aside
  before_memories: List<DaySpan> = [],  // where the entries were, if a jump back was only a memory
  from_base: List<Date> = [],  // the readings of a short date, which goes by its base instead
}

// An entry may be written up this many days late, and so be out of order.
pub const days_out_of_order = 7

// Returns where the entries may go on from one on `days`.
pub fn going_on(days: DaySpan, reach: Int) -> DaySpan {
  DaySpan { first: days.first - days_out_of_order, last: days.last + reach }
}

// One year number names times that are 57 years apart in the two calendars. A reading that misses
// the table by less than this is still a rival to one that's in it.
const table_margin = 20 * days_in_long_year

const all_time = DaySpan { first: -20_000 * days_in_long_year, last: 20_000 * days_in_long_year }

pub fn Context.plausible(self, mention: Mention, setup: Setup) -> List<Reading> {
  claim every reading in result { reading.is_of(mention, setup.months) }

  @with_other_years(@near(mention, setup), mention, setup)
}

fn Context.near(self, mention: Mention, setup: Setup) -> List<Reading> {
  claim every reading in result { reading.is_of(mention, setup.months) }

  if mention.is_short { return readings.among(@from_base, mention, setup.months) }
  @under_heading(@near_neighbors(mention, setup), mention, setup)
}

// Adds the other years that the date may be in, besides those of the readings that are near.
fn Context.with_other_years(
  self,
  take near: List<Reading>,
  mention: Mention,
  setup: Setup,
) -> List<Reading> {
  proved require every reading in near { reading.is_of(mention, setup.months) }

  claim every reading in result { reading.is_of(mention, setup.months) }

  var spans = mention.hints.flat_map(hint => hinted_spans(hint, mention, setup))
  var in_order = @years_in_order(near, mention, setup)

  // A hint that agrees settles the year, as in "**15 March** 2024".
  if has_reading(spans, near, mention)
      and mention.nearest_hints.all(
        hint => has_reading(hinted_spans(hint, mention, setup), near, mention)
      ) {
    in_order.retain(rival => spans.any(span => span.starts_for(mention).has(rival.day)))
    spans.clear()
  }

  var found = near + in_order
  for left in @before_jumps { spans.push(going_on(left, setup.reach)) }
  if mention.is_in_prose() and not mention.is_short {
    spans.extend(@past_memories(near, setup.reach))
  }

  for span in spans {
    found = readings.with_anniversaries(found, span, mention, setup.months)
  }

  found
}

// Lists where a date in prose may be, if it goes by the entries before a memory. One that would
// look back from the memory may as well look back from those.
fn Context.past_memories(self, near: [Reading], reach: Int) -> List<DaySpan> {
  looks_back = @before is some(entry) and near.any(reading => reading.day < entry.days.first)
  @before_memories.map(days => if looks_back { days.widened(reach) } else { going_on(days, reach) })
}

pub fn agrees_with_hints(reading: Reading, mention: Mention, setup: Setup) -> Bool {
  spans = mention.hints.flat_map(hint => hinted_spans(hint, mention, setup))
  spans.is_empty() or has_reading(spans, [reading], mention)
}

fn has_reading(spans: [DaySpan], found: [Reading], mention: Mention) -> Bool {
  spans.any(span => found.any(reading => span.starts_for(mention).has(reading.day)))
}

fn hinted_spans(hint: Hint, mention: Mention, setup: Setup) -> List<DaySpan> {
  shapes = match hint {
    :years(written, _) => mentions.new_years_days(written)
    :range_end(end) => end
  }

  Context {}.near_neighbors(Mention { ..mention, shapes, hints: [] }, setup)
    .map(reading => match hint {
      :years(_, count) => reading.period(12 * count, setup.months)
      :range_end(_) => DaySpan {
        first: reading.day + setup.reach - days_in_long_year,
        last: reading.day + setup.reach,
      }
    })
}

// A heading's year is always plausible, and is the only one if it keeps the entries in order.
fn Context.under_heading(self, near: [Reading], mention: Mention, setup: Setup) -> List<Reading> {
  proved require every reading in near { reading.is_of(mention, setup.months) }

  claim every reading in result { reading.is_of(mention, setup.months) }

  before = @before else return near
  heading = before.heading else return near
  inside = readings.within(heading, mention, setup.months)
  in_order = inside.filter(reading => before.bond != :distant and before.precedes(reading, mention))
  if near.is_empty() { return in_order }

  outside = near.filter(reading => not heading.starts_for(mention).has(reading.day))
  inside.filter(reading => near.has(reading) or has_anniversary(outside, reading))
    + outside.filter(reading => not has_anniversary(in_order, reading))
}

fn Neighbor.precedes(self, reading: Reading, mention: Mention) -> Bool {
  reading.day >= @days.starts_for(mention).first - days_out_of_order
}

fn Context.near_neighbors(self, mention: Mention, setup: Setup) -> List<Reading> {
  claim every reading in result { reading.is_of(mention, setup.months) }

  if @between() is some(span) {
    found = readings.within(span, mention, setup.months)
    if not found.is_empty() { return found }
  }

  // Being near a neighbor settles the calendar and the year, but not which number is the month.
  for span in @spans_to_search(mention, setup) {
    found = readings.within(span, mention, setup.months)
    if not found.is_empty() { return readings.with_rivals(found, mention, setup.months) }
  }

  // With nothing else to go by, a weekday chooses among the table's years.
  if not @is_undated or mention.weekday is none { return [] }
  readings.within(span_of_table(setup.months), mention, setup.months)
    .filter(reading => reading.fits(mention.weekday))
}

// Lists where the date may be, likeliest first. It takes more evidence to look further away.
fn Context.spans_to_search(self, mention: Mention, setup: Setup) -> List<DaySpan> {
  var spans = List<DaySpan>()
  if @around() is some(span) {
    if @is_close() { spans.push(span.widened(setup.reach + @drift())) }
    if mention.has_year() or mention.weekday is not none {
      spans.push(span.widened(days_in_long_year))
    }
  }

  if mention.has_year() {
    spans.push(span_of_table(setup.months).joined(@around()).widened(table_margin))
    spans.push(all_time)
  }

  spans
}

// The days that the order of the entries leaves for this one.
fn Context.between(self) -> DaySpan? {
  before = try @before
  if before.bond == :heading { return before.days }
  after = try @after
  if before.days.first > after.days.last { return none }
  before.days.joined(after.days).widened(days_out_of_order)
}

fn Context.around(self) -> DaySpan? {
  if @before is some(before) { before.days.joined(@after?.days) } else { @after?.days }
}

fn Context.is_close(self) -> Bool {
  match (@before, @after) {
    (some(_), some(_)) => true
    (some(before), none) => before.bond != :distant
    (none, some(after)) => after.bond == :adjacent
    (none, none) => false
  }
}

pub data Place { days: DaySpan, trail: Trail, is_past_step: Bool }

// Returns the days that the date may be on, if they're few enough to place its neighbors by. A date
// that's flagged may do that too, as when it's outside the table, has the wrong weekday, or has
// rival years from a step back, which it then passes on.
pub fn Context.place(self, mention: Mention, setup: Setup) -> Place? {
  near = @near(mention, setup)
  is_past_step = @inherited_years() != 0 or @steps_back(near, mention, setup)
  var likely = @with_other_years(near, mention, setup)
  if likely.any(reading => reading.fits(mention.weekday)) {
    likely.retain(reading => reading.fits(mention.weekday))
  }

  rival_years = if is_past_step { @take_rival_years(edit likely) } else { 0 }
  var days = try span_of(likely)
  if days.last - days.first > setup.reach or rival_years.abs() > max_rival_years { return none }
  if mention.role is :period(count) {
    for reading in likely { days = days.joined(reading.period(count, setup.months)) }
  }

  Place {
    days: days.through(mention),
    trail: try @trail(likely, rival_years, mention, setup),
    is_past_step,
  }
}
