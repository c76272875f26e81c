// Carries years from entry to entry, up the page and then down it, by giving each date its
// neighbors.
part of inference

// Gives each entry its later neighbor. Returns the neighbor of any prose above the first entry.
fn carry_back(
  edit contexts: [Context],
  background: Neighbor?,
  found: [Mention],
  guesses: Map<Int, Mention>,
  setup: Setup,
) -> Neighbor? {
  var after = background, next = found.size
  for at, mention in reverse found {
    if not mention.is_full_entry() { continue }
    edit context = contexts[at]
    if context.carries_from(:after) {
      context.after = neighbor_below(at, after, found[..next], guesses, setup)
      after = pass_entry(after, mention, edit context, setup) else past_unplaced(after, mention)
    } else {
      context.after = none
      after = none
    }

    next = at
  }

  after
}

// Returns the later neighbor of the full entry `found[at]`, across any short entries in the rest of
// `found`. The next full entry gives the neighbor `after`.
//
// It takes both ways of crossing them. `follow_run` comes first, since it tries both calendars for
// "Fri 2", where a wrong guess could put the entries above a year early. But it gives up unless
// `after` is a day with no rival year, and every entry is in order and near the next. The guesses
// still carry a year across the other runs, such as one that a long pause follows.
fn neighbor_below(
  at: Int,
  after: Neighbor?,
  found: [Mention],
  guesses: Map<Int, Mention>,
  setup: Setup,
) -> Neighbor? {
  if follow_run(found[at], :after, found[at + 1..], after, setup) is some(days) {
    return neighbor_on(days, after)
  }

  pass_guesses(after, at + 1, found, guesses, setup) else after
}

// Gives each entry its earlier neighbor, each date in prose its only one, and each short date its
// readings.
fn carry_forward(
  edit contexts: [Context],
  background: Neighbor?,
  first_entry: Neighbor?,
  found: [Mention],
  links: [Link],
  setup: Setup,
) {
  jumps = Jumps { last: background?.days }
  var walk = Walk { found, links, setup, before: background, jumps }
  var prose = EntryProse { entry: first_entry, first: 0 }
  for at, mention in found {
    if mention.is_full_entry() { walk.follow_run_to(at) }
    walk.fill_context(edit contexts, at)
    if mention.is_entry and walk.pass(edit contexts, at) is some(next_prose) {
      prose.place(edit contexts[..at], found[..at], setup)
      prose = next_prose
    }
  }

  prose.place(edit contexts, found, setup)
}

// What the entries so far mean for the next date, on the way down the page.
type Walk {
  found: [Mention],
  links: [Link],
  setup: read Setup,
  before: Neighbor?,  // the next entry's earlier neighbor
  jumps: Jumps,
  bases: Bases = Bases {},
  run: Run = Run {},
}

// The short entries since the last full one, which gives the neighbor `source`.
data Run { source: Neighbor? = none, first: Int = 0, has_flagged_entry: Bool = false }

// Passing over a flagged short entry may have left `before` out of the next full entry's reach. The
// run can still lead there.
fn Walk.follow_run_to(edit self, at: Int) {
  if not @run.has_flagged_entry or @before is none { return }
  if follow_run(@found[at], :before, @found[@run.first..at], @run.source, @setup) is some(days) {
    @before = neighbor_on(days, @before)
  }
}

fn Walk.fill_context(self, edit contexts: [Context], at: Int) {
  mention = @found[at]
  edit context = contexts[at]
  context.before_memories = @jumps.before_memories
  if mention.is_entry {
    context.before_jumps = @jumps.before_jumps
    context.before = if context.carries_from(:before) { @before } else { none }
  } else {
    context.before_jumps = @jumps.left_behind(@setup.reach)
  }

  if mention.is_short {
    contexts[at].from_base = @bases.above(mention).dates_for(at, @page(contexts))
  }
}

fn Walk.page(self, contexts: [Context]) -> Page {
  Page { found: @found, links: @links, contexts, setup: @setup }
}

// Moves past an entry, and returns the prose that it begins, or none if it's passed over.
fn Walk.pass(edit self, edit contexts: [Context], at: Int) -> EntryProse? {
  @bases.pass_entry(at, @found, @links)
  if @found[at].is_short { @pass_short(contexts, at) } else { @pass_full(edit contexts[at], at) }
}

// One that's flagged is passed over, so that it holds up no date that names its month. So is one
// that shares its entry with such a date.
fn Walk.pass_short(edit self, contexts: [Context], at: Int) -> EntryProse? {
  if has_full_partner(at, @found, @links) { return none }
  days = @page(contexts).base(at)?.days else {
    @run.has_flagged_entry = true
    return none
  }

  @jumps.pass_entry(@found[at], days, @setup.reach)
  entry = after_short_entry(@before, @found[at], days)
  if @before is not none { @before = entry }
  EntryProse { entry, first: at + 1 }
}

fn Walk.pass_full(edit self, edit context: Context, at: Int) -> EntryProse {
  mention = @found[at]
  placed = pass_entry(@before, mention, edit context, @setup)

  // An entry that may be years earlier doesn't show how far away the next one is.
  if placed is some(Neighbor { days, trail: some(trail), .. }) and trail.rival_years >= 0 {
    @jumps.pass_entry(mention, days, @setup.reach)
  } else {
    @jumps.pass_unplaced(mention, @setup)
  }

  entry = placed else past_unplaced(@before, mention)
  @before = if context.carries_from(:before) { entry } else { none }
  @run = Run { source: placed, first: at + 1 }
  EntryProse { entry, first: at + 1 }
}

// Returns the neighbor of the entry beyond `entry`, or none if `entry` can't be placed.
fn pass_entry(
  previous: Neighbor?,
  entry: Mention,
  edit context: Context,
  setup: Setup,
) -> Neighbor? {
  Place { days, trail, is_past_step } = try context.place(entry, setup)
  if is_past_step { context.is_past_step = true }
  if entry.role is :period(_) {
    return Neighbor { days, bond: :heading, heading: days, trail }
  }

  var next = Neighbor { days, bond: :adjacent, trail }
  last = previous else return next

  // A writer's own counterpart may settle a step back, but a wrong one doesn't make one.
  if context.is_second_date
      and last.trail is some(own)
      and own.rival_years.abs() <= trail.rival_years.abs() {
    next.trail = own
  }

  if last.heading is some(heading) and heading.starts_for(entry).has(days.first) {
    next.heading = heading
  }

  next
}

// A date that's held up by its sentence is only prose that wrapped, so it doesn't part the entries.
fn past_unplaced(neighbor: Neighbor?, entry: Mention) -> Neighbor? {
  if entry.has_year_in_sentence() { neighbor } else { Neighbor { ..try neighbor, bond: :distant } }
}

// The dates from the position `first` on are in the prose of an entry.
data EntryProse { entry: Neighbor?, first: Int }

// Gives them their neighbor. That depends on all of them, so `found` has to end with the prose.
fn EntryProse.place(self, edit contexts: [Context], found: [Mention], setup: Setup) {
  neighbor = prose_neighbor(@entry, found[@first..], setup)
  for edit context in contexts[@first..] { context.before = neighbor }
}

// A date in prose may share its year with its entry, or with any full date in the same prose.
fn prose_neighbor(entry: Neighbor?, prose: [Mention], setup: Setup) -> Neighbor? {
  var days = entry?.days
  for mention in prose {
    if Context {}.place(mention, setup) is some(place) { days = place.days.joined(days) }
  }

  Neighbor {
    days: try days,
    bond: if entry?.bond is some(:distant) { :distant } else { :adjacent },
    trail: entry?.trail,
  }
}
