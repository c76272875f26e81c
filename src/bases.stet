// A short date has no month, so it's read from its base, which is an entry above it.
part of inference

// How many days from its base a short date may be.
const max_days_from_base = 20

data Base { days: DaySpan, calendar: Calendar }

// The positions of the last entries that name a day, and a month or a year.
data Above { day: Int? = none, period: Int? = none }

type Bases { entries: Above = Above {}, headings: Above = Above {} }

// The dates in some notes, and what's known of each so far.
type Page { found: [Mention], links: [Link], contexts: [Context], setup: read Setup }

fn Bases.pass_entry(edit self, at: Int, found: [Mention], links: [Link]) {
  is_second_date = at > 0 and found[at - 1].is_entry and links[at - 1].is_in_one_entry()
  if is_second_date { return }
  @entries.pass(at, found[at])
  is_title = found[at].role is :period(_) and found[at].footing == :firm
  if found[at].is_in_heading or is_title { @headings.pass(at, found[at]) }
}

fn Above.pass(edit self, at: Int, entry: Mention) {
  if entry.role is :period(_) { @period = at } else { @day = at }
}

fn Bases.above(self, short: Mention) -> Above {
  if short.is_entry and short.is_in_heading and @headings.day is not none {
    @headings
  } else {
    @entries
  }
}

fn Above.nearest(self) -> Int? {
  if (@day, @period) is (some(day), some(period)) { max(day, period) } else { @day else @period }
}

// The days that a short date may be on, if its base is on `days`.
fn window(days: DaySpan, short: Mention) -> DaySpan {
  around = days.widened(max_days_from_base)
  if short.is_entry and (short.is_in_heading or short.footing == :firm) {
    DaySpan { ..around, first: days.first }
  } else {
    around
  }
}

// Lists the readings of the short date `page.found[at]`.
fn Above.dates_for(self, at: Int, page: Page) -> List<Date> {
  short = page.found[at]
  base = if @day is some(entry) { page.base(entry) } else { none }
  span = @span_for(at, base, page) else return []
  var plausible = readings.within(span, short, page.setup.months)
  var fitting = plausible.filter(reading => reading.fits(short.weekday))
  if base is some(known) and known.is_nearer(fitting) {
    fitting.retain(reading => reading.date.calendar == known.calendar)
    plausible = copy fitting
  }

  if fitting is [only] and short.month_clues.cast_doubt_on(only.date) { return [] }

  var others = @before_memories(at, page)
  if fitting.size == 1 { others.extend(@rival_bases(at, page)) }
  for days in others {
    for rival in readings.within(window(days, short), short, page.setup.months) {
      plausible.push_unique(rival)
    }
  }

  // A weekday may have left just a rival.
  if plausible.filter(reading => reading.fits(short.weekday)) is [only]
      and short.month_clues.cast_doubt_on(only.date) {
    return []
  }

  plausible.map(reading => reading.date)
}

// Returns the days that the short date may be on, or none if it lacks a base that it needs.
fn Above.span_for(self, at: Int, base: Base?, page: Page) -> DaySpan? {
  short = page.found[at]
  period = if @period is some(heading) { page.period(heading) } else { none }
  is_after_period = @nearest() == @period
  if short.is_entry and period is some((month, 1)) and page.contexts[at].before?.heading == month {
    if is_after_period { return month }
    return DaySpan { ..month, first: max(month.first, (try base).days.first) }
  }

  span = window((try base).days, short)
  if not is_after_period { return span }

  // Prose that's straight under "# 2081" has no day to go by, and an entry has to be in that year.
  if short.is_entry { span.inside((try period).0) } else { none }
}

// If the entry above may only be a deadline or a birthday, lists where the entries were before it.
fn Above.rival_bases(self, at: Int, page: Page) -> List<DaySpan> {
  above = @nearest() else return []
  entry = page.found[above]
  if entry.is_in_heading or entry.line == page.found[at].line { return [] }
  page.contexts[at].before_jumps.filter(
    days => entry.has_year() or not page.contexts[above].before_jumps.has(days)
  )
}

// If the short date is in the prose after a memory, lists where the entries were before that.
fn Above.before_memories(self, at: Int, page: Page) -> List<DaySpan> {
  above = @nearest() else return []
  if not page.found[at].is_in_prose() { return [] }
  page.contexts[at].before_memories.filter(days => {
    page.found[above].has_year() or not page.contexts[above].before_memories.has(days)
  })
}

// Returns the days of a month or a year, and its count of months.
fn Page.period(self, at: Int) -> (DaySpan, Int)? {
  :period(count) = @found[at].role else return none
  ((try @only_reading(at)).period(count, @setup.months), count)
}

// A reading in its calendar is nearer than any in the other.
fn Base.is_nearer(self, fitting: [Reading]) -> Bool {
  fitting.any(own => {
    own.date.calendar == @calendar and fitting.all(other => {
      other.date.calendar == @calendar or @days.distance_to(own.day) < @days.distance_to(other.day)
    })
  })
}

// Returns none if the entry is in doubt.
fn Page.base(self, at: Int) -> Base? {
  entry = @found[at]
  reading = try (@by_partner(at) else @only_reading(at))
  if not reading.fits(entry.weekday) or @is_contradicted(at, reading.date) { return none }
  Base.of(reading, entry, @setup.months)
}

// Returns the reading that's the counterpart of a date beside this one, which names its month.
fn Page.by_partner(self, at: Int) -> Reading? {
  for other in [at + 1, at - 1] {
    if @links.get(min(at, other)) is none | some(:apart) or @found[other].is_short { continue }
    reading = @only_reading(other) else continue
    days = @setup.months.whole_counterpart(reading.date, @found[other].last_day) else continue
    if @found[at].may_be_whole(days) { return Reading.of(days.first, @setup.months) }
  }

  none
}

// The writer says that the next date is the same day as `date`, and it can't be.
fn Page.is_contradicted(self, at: Int, date: Date) -> Bool {
  if @links[at] != :declared { return false }
  counterpart = @setup.months.counterpart(date) else return false
  next = @found[at + 1]
  next.shapes.any(shape => shape.calendar != date.calendar)
    and not (next.may_be(counterpart) or next.may_be(date))
}

fn Base.of(first: Reading, entry: Mention, months: Table) -> Base? {
  last = Reading.of(Date { ..first.date, day: entry.last_day else first.date.day }, months)
  if entry.last_day is not none and (last.day <= first.day or last.standing == :nonexistent) {
    return none
  }

  Base { days: DaySpan { first: first.day, last: last.day }, calendar: first.date.calendar }
}

fn Page.only_reading(self, at: Int) -> Reading? {
  mention = @found[at]
  if mention.role == :bare_figures { return none }
  [only] = @contexts[at].plausible(mention, @setup).filter(reading => reading.fits(mention.weekday))
    else return none
  only
}

// Makes a neighbor with no rival years. It stays under the previous one's heading if it's in that.
fn neighbor_on(days: DaySpan, previous: Neighbor?) -> Neighbor {
  var next = Neighbor { days, bond: :adjacent, trail: Trail { rival_years: 0, days } }
  if previous?.heading is some(heading) and (heading.has(days.first) or heading.has(days.last)) {
    next.heading = heading
  }

  next
}

// Returns the neighbor of the entry beyond a short one on `days`.
fn after_short_entry(previous: Neighbor?, short: Mention, days: DaySpan) -> Neighbor {
  var next = neighbor_on(days, previous)

  // It may be a deadline, and then going on from the entry before it isn't a step back.
  if short.is_aside() and previous?.trail is some(trail) and trail.rival_years == 0 {
    next.trail = Trail { ..trail, days: days.joined(trail.days) }
  }

  next
}

// The short entry is shared with a date that names its month, as in "५ गते (17 April)".
fn has_full_partner(at: Int, found: [Mention], links: [Link]) -> Bool {
  found[at].is_short and links[at].is_in_one_entry() and found[at + 1].is_full_entry()
}
