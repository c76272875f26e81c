// An entry that's far from the one before may be a date that's only spoken of, such as a birthday
// or a deadline. This keeps track of where the entries would go on if it is.
import ./calendar { weekday_of }
import ./context { days_out_of_order, going_on }
import ./mentions { Mention }
import ./readings { DaySpan, span_of }
import ./setup { Setup }

pub data Jumps {
  last: DaySpan?,  // the last entry that could be placed, or at first the prose that gives the year
  latest: Int? = none,  // the day that the entries since then may have got to
  opening: Int? = none,  // the day of the entry that any asides since then are in

  // There's one for each jump that isn't settled, in the order of the page.
  interrupted: List<DaySpan> = [],

  // Where the entries were before each jump back that may be a memory, and isn't settled.
  before_memories: List<DaySpan> = [],
}

// An entry that's in doubt may go on from the last one, or from those before a jump ahead.
pub fn Jumps.pass_unplaced(edit self, entry: Mention, setup: Setup) {
  (some(last), some(latest)) = (@last, @latest) else return
  ahead = DaySpan { first: latest, last: latest + setup.reach }
  @latest = last_day_within(ahead, entry, setup) else latest
  for edit span in @interrupted {
    if span.last < last.first and last_day_within(span, entry, setup) is some(day) {
      span.last = max(span.last, day + setup.reach)
    }
  }

  for edit days in @before_memories {
    if last_day_within(going_on(days, setup.reach), entry, setup) is some(day) {
      days.last = max(days.last, day)
    }
  }
}

fn last_day_within(span: DaySpan, entry: Mention, setup: Setup) -> Int? {
  (try span_of(readings.within(span, entry, setup.months))).through(entry).last
}

pub fn Jumps.pass_entry(edit self, entry: Mention, days: DaySpan, reach: Int) {
  if @last is some(last) {
    @track_memories(last, entry, days, reach)
    @move_from(last, entry, days, reach)
  }

  @last = days
  @latest = days.last
  if entry.footing != :aside { @opening = days.first }

  // A heading such as "April 2022" starts afresh, unless it may be a deadline.
  if entry.role is :period(_) { @interrupted = @left_behind() }
}

fn Jumps.move_from(edit self, last: DaySpan, entry: Mention, days: DaySpan, reach: Int) {
  is_ahead = if entry.may_be_wrapped {
    days.first > last.last + reach
  } else {
    entry.footing is :aside | :under_prose and @latest is some(day) and days.first > day + reach
  }

  var is_jump = is_ahead or days.last < last.first - reach

  // The entries are back where they were, so any jumps since then were asides.
  if @interrupted.find_where(span => span.starts_for(entry).has(days.first)) is some(at) {
    @interrupted.truncate(at + 1)
    is_jump = false
  }

  // A run of jumps back is one aside.
  is_new = is_jump and (is_ahead or @interrupted.all(span => span.last < last.first))
  @interrupted.retain(span => not settles(entry, days, span, last, is_jump))
  if not is_new { return }

  // The date above a deadline may be a nearer one.
  left = if is_ahead and (@opening, @latest) is (some(opening), some(latest)) {
    DaySpan { first: min(opening, last.first), last: latest }
  } else {
    last
  }

  @interrupted.push_unique(going_on(left, reach))
}

fn Jumps.track_memories(edit self, last: DaySpan, entry: Mention, days: DaySpan, reach: Int) {
  resumed =
    @before_memories.find_where(left => going_on(left, reach).starts_for(entry).has(days.first))
  if resumed is some(at) {
    @before_memories.truncate(at)
  } else if days.last < last.first - reach and @may_be_memory(entry, days) {
    // The dates above a memory may only be spoken of too.
    for span in @left_behind() { @before_memories.push_unique(origin(span, reach)) }
    if @opening is some(day) {
      @before_memories.push_unique(DaySpan { first: day, last: day })
    }

    @before_memories.push_unique(DaySpan { ..last, last: @latest else last.last })
  } else if confirms_year(entry, days) or (entry.is_in_heading and entry.has_year()) {
    @before_memories.clear()
  }
}

// It's where a deadline may stand, and isn't just coming back from one.
fn Jumps.may_be_memory(self, entry: Mention, days: DaySpan) -> Bool {
  entry.footing is :aside | :under_prose
    and not entry.is_in_heading
    and not @left_behind().any(span => span.starts_for(entry).has(days.first))
}

// Returns the days that a jump left, given where the entries would go on from them.
pub fn origin(interrupted: DaySpan, reach: Int) -> DaySpan {
  DaySpan { first: interrupted.first + days_out_of_order, last: interrupted.last - reach }
}

// Lists where the entries were before each jump ahead.
pub fn Jumps.left_behind(self) -> List<DaySpan> {
  @interrupted.filter(span => @last is some(last) and span.last < last.first)
}

// The entry on `days`, which follows one on `last`, ends the doubt about going on in `span`.
fn settles(entry: Mention, days: DaySpan, span: DaySpan, last: DaySpan, is_jump: Bool) -> Bool {
  goes_on = not is_jump and not entry.may_be_wrapped
  if days.first <= span.last { return goes_on and span.has_time_of_year(days.first) }

  has_caught_up = goes_on and last.first <= span.last
  has_caught_up or confirms_year(entry, days)
}

// Where a deadline may stand, a written year may only be another deadline's.
fn confirms_year(entry: Mention, days: DaySpan) -> Bool {
  if entry.has_year() { return entry.footing == :firm }
  entry.footing is :firm | :under_prose and entry.weekday == weekday_of(days.first)
}
