// Finds each date's neighbors, and so its verdict. An entry goes by the entries on either side. A
// date in prose goes by its own entry, and doesn't sway the entries, since it may be a birthday.
part bases, carrying, ends, guesses, runs

import ./calendar {
  Calendar, Date, Table, Weekday, days_in_long_year, days_in_short_year, weekday_of,
}
import ./context {
  Context, Neighbor, Place, Trail, agrees_with_hints, days_out_of_order, max_drift, max_rival_years,
}
import ./gaps { Link }
import ./jumps { Jumps }
import ./mentions { Mention, Shape, Side }
import ./readings { Reading, DaySpan, has_anniversary }
import ./setup { Setup }
import ./verdicts { Verdict }

pub fn judge_all(found: [Mention], links: [Link], setup: Setup) -> List<Verdict> {
  claim result.size == found.size
  claim every at, verdict in result { is_faithful(verdict, found[at], setup.months) }
  claim every at, verdict in result {
    follows_readings(verdict, found[at], plausible_readings(found, links, at, setup), setup.months)
  }

  contexts = contexts_of(found, links, setup)
  List.filled_by(found.size, at => judge(found[at], contexts[at], setup))
}

// Inference only fills in what the writer left out, and a counterpart is the same day.
pub spec fn is_faithful(verdict: Verdict, mention: Mention, months: Table) -> Bool {
  :paired(date, counterpart) = verdict else return true
  mention.allows(date)
    and months.is_whole_pair(date, mention.last_day, counterpart)
    and months.day_of(date) is some(day)
    and (mention.weekday is none or mention.weekday == weekday_of(day))
}

// The readings that its neighbors leave for the date `found[at]`.
pub spec fn plausible_readings(
  found: [Mention],
  links: [Link],
  at: Size,
  setup: Setup,
) -> [Reading] {
  if contexts_of(found, links, setup) returns contexts {
    if contexts.get(at) is some(context) and found.get(at) is some(mention) {
      return readings_in(context, mention, setup)
    }
  }

  []
}

spec fn readings_in(context: Context, mention: Mention, setup: Setup) -> [Reading] {
  if context.plausible(mention, setup) returns plausible { return plausible }
  []
}

// A date is converted only if it has one reading left, and then it is if the table covers it.
pub spec fn follows_readings(
  verdict: Verdict,
  mention: Mention,
  plausible: [Reading],
  months: Table,
) -> Bool {
  match verdict {
    :paired(date, _) =>
      mention.role is :day | :period(_) and is_only_reading(date, mention, plausible, months)
    :flagged(_) => not is_clear(mention, plausible, months)
    :already_paired | :unjudged => false
  }
}

pub spec fn is_only_reading(
  date: Date,
  mention: Mention,
  plausible: [Reading],
  months: Table,
) -> Bool {
  (any reading in plausible { reading.date == date }) and every reading in plausible {
    reading.date == date or is_ruled_out(reading.date, mention.weekday, months)
  }
}

pub spec fn is_clear(mention: Mention, plausible: [Reading], months: Table) -> Bool {
  mention.role == :day
    and plausible.filter(reading => not is_ruled_out(reading.date, mention.weekday, months))
      is [only]
    and months.has_days(only.date, mention.last_day)
}

// It's on another weekday, or its month is known to be too short. Being outside the table isn't
// enough.
spec fn is_ruled_out(date: Date, weekday: Weekday?, months: Table) -> Bool {
  if months.day_of(date) is some(day) {
    weekday is not none and weekday != weekday_of(day)
  } else {
    months.day_of(Date { ..date, day: 1 }) is not none
  }
}

fn judge(mention: Mention, context: Context, setup: Setup) -> Verdict {
  claim is_faithful(result, mention, setup.months)
  claim follows_readings(result, mention, readings_in(context, mention, setup), setup.months)

  if mention.role is :unclear(doubt) { return :flagged(:unclear(doubt)) }
  if mention.role == :bare_figures { return :flagged(:unclear(:fraction)) }
  if mention.shapes.is_empty() { return :flagged(:no_such_day) }

  plausible = context.plausible(mention, setup)
  if plausible.is_empty() {
    return :flagged(if mention.is_short { :no_month } else { :no_year })
  }

  proof fits_unless_ruled_out(plausible, mention, setup.months)
  verdicts.decide(plausible, mention.weekday, mention.last_day, setup.months)
}

proof fn fits_unless_ruled_out(plausible: [Reading], mention: Mention, months: Table) {
  require every reading in plausible { reading.is_of(mention, months) }

  claim plausible.filter(reading => reading.fits(mention.weekday))
    == plausible.filter(reading => not is_ruled_out(reading.date, mention.weekday, months))
}

// Years are carried back from later entries, and then forward from earlier ones. Where the two
// disagree, the entries in between have a reading in each year, and are flagged.
fn contexts_of(found: [Mention], links: [Link], setup: Setup) -> List<Context> {
  is_undated = not found.any(mention => mention.has_year())
  has_dated_entry = found.any(mention => mention.is_entry and mention.has_year())
  background = if has_dated_entry { none } else { prose_neighbor(none, found, setup) }
  guesses = guess_months(found, links, setup.months)
  start = if background is some(prose) {
    Diary { found, guesses, setup }.start(prose.days)
  } else {
    none
  }

  // If the prose fits both ends, its rival years are only carried forward.
  (opening, closing) = (start else background, if start is none { background } else { none })
  (first, last) = if start is none { anchors(found, setup) } else { (-1, -1) }
  var contexts = List.filled(found.size, Context { is_undated })
  for at, mention in found {
    if not mention.is_entry or first <= at <= last { continue }
    contexts[at].year_from = if at < first { :after } else { :before }
    contexts[at].is_second_date =
      found.get(at - 1) is some(other) and other.line == mention.line and not other.is_short
  }

  // The second round lets an entry that the first one settled help those before it.
  for _ in 0..2 {
    first_entry = carry_back(edit contexts, closing, found, guesses, setup)
    carry_forward(edit contexts, opening, first_entry, found, links, setup)
  }

  // A short date in a writer's pair has its partner's month, and its weekday has to fit there.
  for at, mention in found {
    if mention.is_short and Page { found, links, contexts, setup }.by_partner(at) is some(reading) {
      contexts[at].from_base = [reading.date]
    }
  }

  contexts
}

// Returns the positions of the first and last entries that the others take their years from. If no
// entry has a year, those are the ones whose prose has, or else the last that a weekday places.
fn anchors(found: [Mention], setup: Setup) -> (Int, Int) {
  written = entries_with(found, mention => mention.is_entry and mention.has_year())
    else entries_with(found, mention => mention.has_year())
  if written is some(ends) { return ends }

  last = found.find_last_where(mention => {
    mention.is_entry and Context { is_undated: true }.place(mention, setup) is not none
  }) else -1

  (last, last)
}

// Finds the first and last entries that have such a date. It's -1 for prose above them all.
fn entries_with(found: [Mention], is_wanted: fn(Mention) -> Bool) -> (Int, Int)? {
  (
    entry_of(found, try found.find_where(is_wanted)),
    entry_of(found, try found.find_last_where(is_wanted)),
  )
}

fn entry_of(found: [Mention], at: Int) -> Int {
  found[..=at].find_last_where(mention => mention.is_full_entry()) else -1
}
