// An entry that's far from the one before may be a date that's only spoken of, such as a birthday
// or a deadline. This keeps the days that the entries were on before each such jump, which are the
// days that it `left`.
import ./calendar { weekday_of }
import ./context { going_on }
import ./mentions { Mention }
import ./readings { DaySpan, span_of }
import ./setup { Setup }

pub data Jumps {
  last: DaySpan?,  // the last entry that could be placed, or at first the prose that gives the year
  latest: Int? = none,  // the day that the entries since then may have got to
  opening: Int? = none,  // the day of the entry that any asides since then are in

  // The days left by each jump that isn't settled, ahead or back, in the order of the page. They
  // give rival years to the later entries, and after a jump ahead, to the prose too.
  before_jumps: List<DaySpan> = [],

  // The same for each jump back that may be a memory. These give rival years only to the prose,
  // and are settled by other rules, so they have their own list.
  before_memories: List<DaySpan> = [],
}

// An entry that's in doubt may go on from the last one, or from those before a jump ahead.
pub fn Jumps.pass_unplaced(edit self, entry: Mention, setup: Setup) {
  (some(last), some(latest)) = (@last, @latest) else return
  ahead = DaySpan { first: latest, last: latest + setup.reach }
  @latest = last_day_within(ahead, entry, setup) else latest
  for edit left in @before_jumps {
    if is_beyond_reach(last, left, setup.reach) { extend_to_entry(edit left, entry, setup) }
  }

  for edit left in @before_memories { extend_to_entry(edit left, entry, setup) }
}

// Takes in the entry's day, if it may go on from the days that a jump left.
fn extend_to_entry(edit left: DaySpan, entry: Mention, setup: Setup) {
  if last_day_within(going_on(left, setup.reach), entry, setup) is some(day) {
    left.last = max(left.last, day)
  }
}

fn last_day_within(span: DaySpan, entry: Mention, setup: Setup) -> Int? {
  (try span_of(readings.within(span, entry, setup.months))).through(entry).last
}

pub fn Jumps.pass_entry(edit self, entry: Mention, days: DaySpan, reach: Int) {
  if @last is some(last) {
    @track_memories(last, entry, days, reach)
    @move_from(last, entry, days, reach)
  }

  @last = days
  @latest = days.last
  if entry.footing != :aside { @opening = days.first }

  // A heading such as "April 2022" starts afresh, unless it may be a deadline.
  if entry.role is :period(_) { @before_jumps = @left_behind(reach) }
}

fn Jumps.move_from(edit self, last: DaySpan, entry: Mention, days: DaySpan, reach: Int) {
  is_ahead = if entry.may_be_wrapped {
    is_beyond_reach(days, last, reach)
  } else {
    entry.footing is :aside | :under_prose and @latest is some(day) and days.first > day + reach
  }

  var is_jump = is_ahead or days.last < last.first - reach

  // The entries are back where they were, so any jumps since then were asides.
  if @before_jumps.find_where(left => resumes(left, entry, days, reach)) is some(at) {
    @before_jumps.truncate(at + 1)
    is_jump = false
  }

  // A run of jumps back is one aside.
  is_new = is_jump and (is_ahead or @before_jumps.all(left => is_beyond_reach(last, left, reach)))
  @before_jumps.retain(left => not settles(entry, days, going_on(left, reach), last, is_jump))
  if not is_new { return }

  // The date above a deadline may be a nearer one.
  left = if is_ahead and (@opening, @latest) is (some(opening), some(latest)) {
    DaySpan { first: min(opening, last.first), last: latest }
  } else {
    last
  }

  @before_jumps.push_unique(left)
}

fn Jumps.track_memories(edit self, last: DaySpan, entry: Mention, days: DaySpan, reach: Int) {
  if @before_memories.find_where(left => resumes(left, entry, days, reach)) is some(at) {
    @before_memories.truncate(at)
  } else if days.last < last.first - reach and @may_be_memory(entry, days, reach) {
    // The dates above a memory may only be spoken of too.
    for left in @left_behind(reach) { @before_memories.push_unique(left) }
    if @opening is some(day) {
      @before_memories.push_unique(DaySpan { first: day, last: day })
    }

    @before_memories.push_unique(DaySpan { ..last, last: @latest else last.last })
  } else if confirms_year(entry, days) or (entry.is_in_heading and entry.has_year()) {
    @before_memories.clear()
  }
}

// It's where a deadline may stand, and isn't just coming back from one.
fn Jumps.may_be_memory(self, entry: Mention, days: DaySpan, reach: Int) -> Bool {
  entry.footing is :aside | :under_prose
    and not entry.is_in_heading
    and not @left_behind(reach).any(left => resumes(left, entry, days, reach))
}

// Lists where the entries were before each jump ahead.
pub fn Jumps.left_behind(self, reach: Int) -> List<DaySpan> {
  @before_jumps.filter(left => @last is some(last) and is_beyond_reach(last, left, reach))
}

fn is_beyond_reach(later: DaySpan, earlier: DaySpan, reach: Int) -> Bool {
  later.first > earlier.last + reach
}

// The entry on `days` may go on from the days that a jump left.
fn resumes(left: DaySpan, entry: Mention, days: DaySpan, reach: Int) -> Bool {
  going_on(left, reach).starts_for(entry).has(days.first)
}

// The entry on `days`, which follows one on `last`, ends the doubt about going on in `span`.
fn settles(entry: Mention, days: DaySpan, span: DaySpan, last: DaySpan, is_jump: Bool) -> Bool {
  goes_on = not is_jump and not entry.may_be_wrapped
  if days.first <= span.last { return goes_on and span.has_time_of_year(days.first) }

  has_caught_up = goes_on and last.first <= span.last
  has_caught_up or confirms_year(entry, days)
}

// Where a deadline may stand, a written year may only be another deadline's.
fn confirms_year(entry: Mention, days: DaySpan) -> Bool {
  if entry.has_year() { return entry.footing == :firm }
  entry.footing is :firm | :under_prose and entry.weekday == weekday_of(days.first)
}
