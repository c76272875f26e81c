// A short entry can't be read until its base has a year, but that year may have to be carried back
// through it from a later entry. Its likely month is enough for that, and hardly depends on the
// year. A guess is never converted.
part of inference

// Months differ in length from year to year, and shift against the other calendar's.
const guess_margin = 3

// Returns the short entries as they'd be with their likely months, by position.
fn guess_months(found: [Mention], links: [Link], months: Table) -> Map<Int, Mention> {
  var guesses = Map<Int, Mention>(), bases = Bases {}
  for at, entry in found {
    if not entry.is_entry { continue }
    above = bases.above(entry)
    bases.pass_entry(at, found, links)
    if not entry.is_short or entry.is_aside() or has_full_partner(at, found, links) { continue }

    day = above.day else continue
    source = if has_full_partner(day, found, links) { day + 1 } else { day }
    if above.nearest() != day or (found[source].is_short and not guesses.has(source)) { continue }
    shapes = likely_shapes(entry, guesses.get(source) else found[source], months)
    if not shapes.is_empty() { guesses[at] = Mention { ..entry, shapes, is_short: false } }
  }

  guesses
}

// Reads the short date as if its base were in the table's first year.
fn likely_shapes(short: Mention, base: Mention, months: Table) -> List<Shape> {
  // This is a long year's worth of days, so that the base is in it at any time of year.
  first_year = DaySpan {
    first: months.first_day(),
    last: months.first_day() + days_in_long_year - 1,
  }

  in_any_year = Mention {
    ..base,
    shapes: base.shapes.map(shape => Shape { ..shape, year: :omitted }),
  }

  var shapes = List<Shape>()
  for start in readings.within(first_year, in_any_year, months) {
    days = start.days(base)
    near = readings.within(window(days, short).widened(guess_margin), short, months)
    Reading { date, .. } = near.min_by(
      reading => (reading.date.calendar != start.date.calendar, days.distance_to(reading.day))
    ) else continue
    if short.month_clues.cast_doubt_on(date) { continue }
    shapes.push_unique(Shape {
      calendar: date.calendar,
      year: :omitted,
      month: date.month,
      day: date.day,
    })
  }

  shapes
}

// Returns the later neighbor of the entry above `found[first..]`, or none if a guess is out of
// reach.
fn pass_guesses(
  after: Neighbor?,
  first: Int,
  found: [Mention],
  guesses: Map<Int, Mention>,
  setup: Setup,
) -> Neighbor? {
  var next = try after
  for at in reverse first..found.size {
    if guesses.get(at) is some(guess) { next = try pass_guess(next, guess, found[at], setup) }
  }

  next
}

// A guess that's out of order or on another weekday is passed over.
fn pass_guess(after: Neighbor, guess: Mention, written: Mention, setup: Setup) -> Neighbor? {
  var context = Context { after, year_from: :after }
  next = try pass_entry(after, guess, edit context, setup)
  latest = after.days.last + days_out_of_order
  is_in_order = after.trail is none or next.days.first <= latest
  fits = guess.weekday is none or guess.weekday == weekday_of(next.days.first)

  // "Fri 2" shows no pause of a year if the other calendar has it without one. With no pause,
  // it would be a year after its guess, less the days by which two readings from one base differ.
  without_pause = DaySpan {
    first: next.days.first + days_in_short_year - max_days_from_base - guess_margin,
    last: latest,
  }

  has_rival = without_pause.first <= latest
    and readings.within(without_pause, written, setup.months)
      .any(reading => reading.fits(written.weekday))
  if is_in_order and fits and not has_rival { next } else { after }
}
