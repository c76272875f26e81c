// A year that's only in prose may go with either end of the diary. If it fits both, and the diary
// runs for about a year between them, each entry has rival years.
part of inference

// An entry, and where it falls if the prose goes with the start of the diary. It's `is_linked` if
// there's been no step back, and no gap beyond the reach.
data Laid { at: Int, reading: Reading, is_linked: Bool }

type Diary { found: [Mention], guesses: read Map<Int, Mention>, setup: read Setup }

// Returns the first entry's earlier neighbor, unless `prose` itself will do for both ends.
fn Diary.start(self, prose: DaySpan) -> Neighbor? {
  months = @setup.months
  near = prose.widened(@setup.reach)
  laid = @lay_out(near)
  (first, last) = (try laid.first(), try laid.last())

  // A diary that comes round to the prose's time of year again is no surer for running on past it.
  fits_start = @years_to(near, first) is not none
  fitting = laid.filter(entry => {
    (entry.is_linked or (fits_start and entry.at == last.at)) and @years_to(near, entry) is not none
  })

  shifts = fitting.filter_map(entry => @years_to(near, entry))
  var earliest = try shifts.min(), latest = try shifts.max()

  // Short entries can't take a year from the prose, so it may have to be passed to their base.
  if earliest == latest and fitting.any(entry => not @found[entry.at].is_short) { return none }
  if @settled_shift(laid, earliest, latest) is some(years) { (earliest, latest) = (years, years) }
  opening = @found[first.at]
  Neighbor {
    days: first.reading.years_later(earliest, months).days(opening),
    bond: :adjacent,
    trail: Trail {
      rival_years: latest - earliest,
      days: first.reading.years_later(latest, months).days(opening),
    },
  }
}

fn Diary.entry(self, at: Int) -> read Mention { @guesses.get(at) else @found[at] }

// Places the first entry near `start`, and each of the others in the year that follows the last.
fn Diary.lay_out(self, start: DaySpan) -> List<Laid> {
  var laid = List<Laid>()
  for at, mention in @found {
    entry = @entry(at)
    if not entry.is_full_entry()
        or entry.shapes.is_empty()
        or entry.is_aside()
        or entry.footing == :in_list {
      continue
    }

    last = laid.last() else {
      // Whatever its time of year, the entry has a reading within half a year of `start`.
      all = readings.within(start.widened(days_in_long_year / 2), entry, @setup.months)
      reading = all.min_by(each => start.distance_to(each.day)) else return []
      laid.push(Laid { at, reading, is_linked: true })
      continue
    }

    if @found[last.at].line == mention.line { continue }
    days = last.reading.days(@entry(last.at))
    in_order = DaySpan {
      first: days.first - days_out_of_order,
      last: days.last + @setup.reach + max_drift,
    }.starts_for(entry)

    // It may step back as far as the reach. A whole year from there has every day and month.
    from = days.first - @setup.reach
    whole_year = DaySpan { first: from, last: from + days_in_long_year }
    all = readings.within(whole_year, entry, @setup.months)
    reading =
      all.min_by(each => (not in_order.has(each.day), days.distance_to(each.day))) else continue
    laid.push(Laid { at, reading, is_linked: last.is_linked and in_order.has(reading.day) })
  }

  laid
}

// Returns how many years later the entry has to be to fall in `span`, if just one count will do.
fn Diary.years_to(self, span: DaySpan, laid: Laid) -> Int? {
  [only] = readings.within(span, @entry(laid.at), @setup.months)
      .filter(reading => has_anniversary([laid.reading], reading))
    else return none
  only.date.year - laid.reading.date.year
}

// Returns the shift in years that most of the entries call for, of those that call for any.
fn Diary.settled_shift(self, laid: [Laid], earliest: Int, latest: Int) -> Int? {
  if latest - earliest > max_rival_years { return none }
  votes = laid.filter_map(entry => @only_shift(entry, earliest, latest)).sorted()
  median = try votes.get(votes.size / 2)
  if votes.count(vote => vote == median) * 2 > votes.size { median } else { none }
}

// A weekday, a nearby year or a day such as 29 February may fit just one of the years.
fn Diary.only_shift(self, laid: Laid, earliest: Int, latest: Int) -> Int? {
  // "Tue 16" may fit another year in the other calendar.
  written = @found[laid.at]
  is_open =
    written.is_short and written.shapes.any(shape => shape.calendar != laid.reading.date.calendar)
  if is_open or not laid.is_linked { return none }

  entry = @entry(laid.at)
  var fitting = List<Reading>()
  for years in earliest..=latest {
    reading = laid.reading.years_later(years, @setup.months)
    if reading.fits(entry.weekday) and agrees_with_hints(reading, entry, @setup) {
      fitting.push(reading)
    }
  }

  if fitting is [only] and only.standing == :exact {
    only.date.year - laid.reading.date.year
  } else {
    none
  }
}
