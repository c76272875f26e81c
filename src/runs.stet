// Carries a year across a run of short entries that are in order, each near the next. It follows
// all the days that each may be on, so it needs no guess at a calendar, and none has to be
// converted.
part of inference

// Returns the days that the nearest short entry of `run` may be on, if the run leads to `entry`
// from `source`. Both are on this `side` of it.
fn follow_run(
  entry: Mention,
  side: Side,
  run: [Mention],
  source: Neighbor?,
  setup: Setup,
) -> DaySpan? {
  some(Neighbor { days, bond: :adjacent, trail: some(Trail { rival_years: 0, .. }), .. }) =
    source else return none
  if entry.has_year() or not run.any(is_in_run) { return none }

  var possible: List<DaySpan> = [days]
  for step in 0..run.size {
    short = run[if side == :before { step } else { run.size - 1 - step }]
    if is_in_run(short) { possible = days_beside(short, side, possible, setup) }
  }

  if days_beside(entry, side, possible, setup).is_empty() { return none }
  DaySpan {
    first: try possible.map(span => span.first).min(),
    last: try possible.map(span => span.last).max(),
  }
}

fn is_in_run(mention: Mention) -> Bool { mention.is_entry and not mention.is_aside() }

// Lists the days that `entry` may be on, if the entry on this `side` of it is on one of `others`.
fn days_beside(entry: Mention, side: Side, others: [DaySpan], setup: Setup) -> List<DaySpan> {
  gap = min(max_days_from_base, setup.reach)
  whole = Mention { ..entry, is_short: false }  // A range counts as any of its days.
  var found = List<DaySpan>()
  for other in others {
    near = match side {
      :before => DaySpan { ..other, last: other.last + gap }
      :after => DaySpan { ..other, first: other.first - gap }
    }

    for reading in readings.within(near, whole, setup.months) {
      if reading.fits(entry.weekday) and not entry.month_clues.cast_doubt_on(reading.date) {
        found.push_unique(reading.days(whole))
      }
    }
  }

  found
}
