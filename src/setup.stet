// Reads the team's setup file: the month lengths, the matching day and the spellings.
import time
import ./calendar { Calendar, Date, Month, MonthLength, Table, Weekday, Year }
import ./digits
import ./names { Meaning, NamedMonth, Names }

// How many days from its neighbor a date may be, and still take its year. Beyond half a year, two
// years would be in reach.
pub type Reach = Int where 1 <= it <= 180

// Which part of a date in figures comes first.
pub type Order = day_first | month_first | year_first

pub data Setup { months: Table, names: Names, reach: Reach, order: Order?, warnings: List<Problem> }

// `line` is none if the problem is with the file as a whole.
pub data Problem { line: Int?, message: Text }

data Match { line: Int, date: Date, day: time.DayNumber }

// What the lines up to `line` have said.
type Draft {
  line: Int = 0,
  years: Map<Year, List<MonthLength>> = Map(),
  known: Match? = none,
  names: Names,
  reach: Reach = 90,
  order: Order? = none,
  warnings: List<Problem> = [],
}

pub fn parse(text: Str) -> Setup {
  var draft = Draft { names: Names() }
  for index, line in text.trim_prefix("\u{feff}").lines() {
    draft.line = index + 1
    (setting, _comment) = line.cut('#')
    if not setting.is_blank() { draft.read_setting(setting) }
  }

  Setup {
    months: draft.build_table(),
    names: draft.names,
    reach: draft.reach,
    order: draft.order,
    warnings: draft.warnings,
  }
}

fn Draft.problem(self, message: Str) -> Problem { Problem { line: @line, message } }

fn Draft.read_setting(edit self, setting: Str) {
  (name, some(value)) = setting.cut('=') else fail @problem("expected a setting with an = in it")
  key = name.lower_ascii()
  match key.words().list() {
    ["year", year] => @read_year(year, value)
    ["match", ..] => @read_match(key.trim().trim_prefix("match"), value)
    ["bs", month] => @read_month(:bs, month, value)
    ["ad", month] => @read_month(:ad, month, value)
    ["weekday", day] if Weekday.from_name(day) is some(weekday) =>
      @read_spellings(:weekday(weekday), value)
    ["era", era] if Calendar.from_name(era) is some(calendar) =>
      @read_spellings(:era(calendar), value)
    ["label"] => @read_spellings(:label, value)
    ["order"] => @read_order(value)
    ["reach"] => @reach = parse_reach(value) else fail @problem("the reach is from 1 to 180 days")
    else => fail @problem("there's no setting called \"{name.trim()}\"")
  }
}

fn number(text: Str) -> Int? { digits.parse_number(text.trim().char_list()) }

fn Draft.read_year(edit self, name: Str, value: Str) {
  year = parse_year(name) else fail @problem("\"{name}\" isn't a year")
  if @years.has(year) { fail @problem("the year {year} is listed twice") }

  lengths = value.replace(",", " ").words().map(word => {
    parse_length(word) else fail @problem("a month has 29 to 32 days, and not \"{word}\"")
  })

  if lengths.size != 12 {
    fail @problem("expected 12 month lengths, but found {lengths.size}")
  }

  // One mistyped length shifts every date beyond it. But some published tables do have such years.
  total = lengths.sum(days => Int(days))
  if total is not 365 | 366 {
    @warnings.push(@problem("warning: the year {year} has {total} days, so check its months"))
  }

  @years[year] = lengths
}

fn parse_year(text: Str) -> Year? { Year.of(try number(text)) }
fn parse_reach(text: Str) -> Reach? { Reach.of(try number(text)) }
fn parse_month(text: Str) -> Month? { Month.of(try number(text)) }
fn parse_length(text: Str) -> MonthLength? { MonthLength.of(try number(text)) }

// Reads a date such as "2081-01-01 BS".
fn parse_date(text: Str) -> Date? {
  [numbers, era] = text.words().list() else return none
  [some(year), some(month), some(day)] = numbers.split('-').map(number) else return none
  Date.of(try Calendar.from_name(era.lower_ascii()), year, month, day)
}

fn Draft.read_match(edit self, left: Str, right: Str) {
  if @known is not none { fail @problem("there can only be one match") }

  dates = [left, right].filter_map(parse_date)
  [some(bs), some(ad)] = [Calendar.bs, :ad].map(
    calendar => dates.find_where(date => date.calendar == calendar)
  ) else fail @problem("expected a line like: match 2081-01-01 BS = 2024-04-13 AD")
  gregorian = time.Date.of(dates[ad].year, dates[ad].month, dates[ad].day)
    else fail @problem("there's no such day as {dates[ad]}")
  @known = Match { line: @line, date: dates[bs], day: gregorian.day_number() }
}

fn Draft.read_order(edit self, value: Str) {
  @order = Order.from_name(value.trim().lower_ascii().replace("-", "_"))
  if @order is none {
    fail @problem("the order is day-first, month-first or year-first")
  }
}

fn Draft.read_month(edit self, calendar: Calendar, name: Str, value: Str) {
  month = parse_month(name) else fail @problem("a month's number is from 1 to 12")
  @read_spellings(:months([NamedMonth { calendar, month }]), value)
}

fn Draft.read_spellings(edit self, meaning: Meaning, value: Str) {
  for spelling in value.split(',') {
    @names.add(spelling, meaning) catch e {
      fail @problem(match e {
        :not_a_word => "\"{spelling.trim()}\" has to be made of letters, dots and spaces"
        :taken => "\"{spelling.trim()}\" already means something else"
      })
    }
  }
}

fn Draft.build_table(self) -> Table {
  first_year = @years.keys().min() else fail Problem { line: none, message: "there's no year line" }
  known = @known else fail Problem { line: none, message: "there's no match line" }

  var lengths = List<MonthLength>()
  for year in first_year..first_year + @years.size {
    lengths.extend(@years.get(year)
      else fail Problem { line: none, message: "the year {year} is missing" })
  }

  Table(first_year, lengths, known.date, known.day) catch e {
    message = match e {
      :match_not_in_table => "the table has no such day as {known.date}"
      :years_out_of_range => "this puts the table outside the Gregorian years 0 to 9999"
    }

    fail Problem { line: known.line, message }
  }
}
