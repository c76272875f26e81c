// A step back in time, reading down the page, may be a pause of nearly a year. If there's a written
// year on just one side, nothing tells which, so the year that keeps the order is a rival.
part of context

// What the order of the entries says about one of them.
pub data Trail {
  rival_years: Int,  // It may be up to this many years later, or earlier if that's negative.
  days: DaySpan,  // where it is if the entries are in order, and so in the furthest of those years
}

// Weekdays repeat after this many years, so none could choose among more.
pub const max_rival_years = 28

fn Context.source(self) -> Neighbor? {
  if @year_from == :after { @after } else { @before }
}

// Rival years lie further from the written one.
fn Context.direction(self) -> Int {
  if @year_from == :after { -1 } else { 1 }
}

fn Context.inherited_years(self) -> Int { @source()?.trail?.rival_years else 0 }

// A gap that's within reach in a rival year may be a few days longer in the year that's carried,
// since the calendars shift against each other, and days beyond the table are estimates.
pub const max_drift = 7

fn Context.drift(self) -> Int {
  if @inherited_years() == 0 { 0 } else { max_drift }
}

// The reading takes its year across a step back.
fn Context.goes_back(self, reading: Reading, mention: Mention, setup: Setup) -> Bool {
  side = @year_from else return false
  source = @source() else return false
  trail = source.trail else return false
  is_in_reach = source.days.widened(setup.reach + @drift()).starts_for(mention).has(reading.day)
  if source.bond == :distant or not is_in_reach { return false }

  day = reading.years_later(trail.rival_years, setup.months).day
  match side {
    :before => day < trail.days.starts_for(mention).first - days_out_of_order
    :after => day > trail.days.starts_for(mention).last + days_out_of_order
  }
}

// The entry can't be read in order, and isn't within a heading's year or month.
fn Context.steps_back(self, near: [Reading], mention: Mention, setup: Setup) -> Bool {
  // How far a short date may look back is settled by its base.
  if mention.is_short { return false }
  if not near.any(reading => @goes_back(reading, mention, setup)) { return false }
  source = @source() else return false
  if @before?.heading is some(heading)
      and near.any(reading => heading.starts_for(mention).has(reading.day)) {
    return false
  }

  in_reach = readings.within(source.days.widened(setup.reach), mention, setup.months)
  (near + in_reach).all(
    reading => @goes_back(reading, mention, setup) or not reading.fits(mention.weekday)
  )
}

// Lists the rivals that keep the entries in order, across this step and those before it.
fn Context.years_in_order(self, near: [Reading], mention: Mention, setup: Setup) -> List<Reading> {
  claim every reading in result { reading.is_of(mention, setup.months) }

  is_step = @steps_back(near, mention, setup)
  var rivals = List<Reading>()
  for reading in near {
    years = @inherited_years()
      + (if is_step and @goes_back(reading, mention, setup) { @direction() } else { 0 })
    if years == 0 { continue }

    furthest = reading.day + years * days_in_long_year
    span = DaySpan { first: min(reading.day, furthest), last: max(reading.day, furthest) }
    for rival in readings.within(span.widened(days_in_long_year / 2), mention, setup.months) {
      if has_anniversary([reading], rival) and not near.has(rival) { rivals.push(rival) }
    }
  }

  rivals
}

// Keeps each reading in just the year that's nearest the written one, and returns how many years
// beyond that the others went.
fn Context.take_rival_years(self, edit likely: List<Reading>) -> Int {
  likely.sort_by(reading => reading.day * @direction())
  var nearest = List<Reading>(), count = 0
  for reading in likely {
    if nearest.first_where(other => has_anniversary([other], reading)) is some(first) {
      count = max(count, (reading.date.year - first.date.year).abs())
    } else {
      nearest.push(reading)
    }
  }

  likely = nearest
  count * @direction()
}

// Figures such as 4/5 go by the readings that keep the order, if they have any.
fn Context.trail(
  self,
  take likely: List<Reading>,
  rival_years: Int,
  mention: Mention,
  setup: Setup,
) -> Trail? {
  if not likely.all(reading => @goes_back(reading, mention, setup)) {
    likely.retain(reading => not @goes_back(reading, mention, setup))
  }

  for edit reading in likely { reading = reading.years_later(rival_years, setup.months) }
  Trail { rival_years, days: (try span_of(likely)).through(mention) }
}

// Nothing is carried back over a step, since the entries on its near side know their year better.
pub fn Context.carries_from(self, side: Side) -> Bool { not @is_past_step or @year_from == side }
