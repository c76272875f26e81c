// Finds the dates in notes, and keeps what each says by itself. It doesn't choose among readings.
part hints
part layout
part named_dates
part numeric_dates
part passages
part ranges
part sentence_years
part sentences
part short_dates

import ./calendar { Calendar, Date, Day, Extent, Month, Weekday, Year }
import ./code { Stretch, hidden, may_be_code }
import ./digits { Digits, is_digit }
import ./names { Meaning, NamedMonth, Names, is_postposition, is_word_char, word_key }
import ./setup { Order, Setup }
import ./tokens { Number, RangeWord, Token }

// A short year is its last two digits.
pub type WrittenYear = full(Year) | short(ShortYear) | omitted
pub type ShortYear = Int where 0 <= it <= 99

// Four digits outside this range could as well be a time, a height or a count.
pub const first_likely_year = 1800
pub const last_likely_year = 2299

// One way to take the parts of a date.
pub data Shape { calendar: Calendar, year: WrittenYear, month: Month, day: Day }

// Returns none if the writer gave another year.
pub fn Shape.in_year(self, year: Int) -> Date? {
  is_allowed = match @year {
    :full(written) => year == written
    :short(written) => year % 100 == written
    :omitted => true
  }

  if is_allowed { Date.of(@calendar, year, @month, @day) } else { none }
}

// Why it's unclear which parts make up a date.
pub table Doubt    | message: Str {
  stray_number     | "unclear which numbers are part of the date; set the others off with a colon"
  range            | "a range of days; write each date in full"
  fraction         | "could be a date or a fraction; put a colon after a date"
  split_year       | "its year may be on another line; put the whole date on one"
  other_year       | "its year is given in words; write it in figures"
  misspelled_month | "the word before it may be a misspelled month"
}

pub type Role =
  | day
  | unclear(Doubt)
  | period(months: Int)  // "April 2024" only tells its neighbors the year.
  | bare_figures         // "18/4" in prose only counts as the counterpart of a date beside it.

pub data Mention {
  line: Int,
  start: Int,  // These two count characters from the start of the notes.
  end: Int,
  role: Role,
  shapes: List<Shape>,
  last_day: Day? = none,  // A range's shapes and weekday are those of its first day.
  weekday: Weekday?,
  digits: Digits,
  is_entry: Bool,                // It dates an entry, and isn't just spoken of in one.
  may_be_wrapped: Bool = false,  // The line above broke off at a word such as "on".
  is_short: Bool = false,        // It names no month.
  is_in_heading: Bool = false,
  footing: Footing = :firm,
  hints: List<Hint> = [],
  nearest_hints: List<Hint> = [],  // No hint settles its year unless all of these agree.
  is_in_sentence: Bool = false,    // It has no year, and is in prose, though it may begin a line.
  month_clues: MonthClues = MonthClues {},
}

pub fn Mention.needs_counterpart(self) -> Bool { @role is :day | :unclear(_) }

pub fn Mention.is_full_entry(self) -> Bool { @is_entry and not @is_short }

pub fn Mention.has_year(self) -> Bool {
  @role != :bare_figures and @shapes.any(shape => shape.year != :omitted)
}

fn Mention.lacks_year(self) -> Bool { @role is :day | :unclear(:other_year) and not @has_year() }

pub fn Mention.is_in_prose(self) -> Bool { not @is_entry or @is_in_sentence }

pub fn Mention.has_year_in_sentence(self) -> Bool {
  @is_in_sentence and (@role == :unclear(:other_year) or not @nearest_hints.is_empty())
}

// How many days an entry runs on beyond its first. It's negative if its range is backward.
pub fn Mention.extra_days(self) -> Int {
  if @is_full_entry() and @last_day is some(last) and @shapes.first() is some(shape) {
    last - shape.day
  } else {
    0
  }
}

// `date` contradicts nothing that the writer wrote.
pub spec fn Mention.allows(self, date: Date) -> Bool {
  any shape in @shapes {
    (shape.calendar, shape.month, shape.day) == (date.calendar, date.month, date.day)
      and (if shape.year is :full(year) { year == date.year })
      and (if shape.year is :short(year) { year == date.year % 100 })
  }
}

pub fn Mention.may_be(self, date: Date) -> Bool {
  claim result == @allows(date)

  @shapes.any(shape => shape.in_year(date.year) == date)
}

// A range only allows a range, and then both its days have to agree.
pub spec fn Mention.allows_whole(self, days: Extent) -> Bool {
  @allows(days.first)
    and if @last_day is some(day) {
      days.last == Date { ..days.first, day }
    } else {
      days.last is none
    }
}

pub fn Mention.may_be_whole(self, days: Extent) -> Bool {
  claim result == @allows_whole(days)

  @may_be(days.first) and days.last == @last_day.map(day => Date { ..days.first, day })
}

// The tokens of a line, and some positions among them.
type Line {
  tokens: List<Token>,
  order: Order?,
  first_prose: Int,
  first_date: Int? = none,
  used: Int = 0,  // The tokens before this belong to earlier dates.
}

fn Line.new(take all: List<Token>, order: Order?) -> Line {
  Line { first_prose: all.find_where(is_prose_token) else all.size, tokens: all, order }
}

// A date that's made of the tokens `first..next`.
data Phrase {
  first: Int,
  next: Int,
  role: Role,
  shapes: List<Shape> = [],
  last_day: Day? = none,
  digits: Digits = :western,
  is_short: Bool = false,
}

// Each date ends after the one before, so no two of them share the place for a counterpart.
pub spec fn are_in_order(found: [Mention], from: Int, to: Int) -> Bool {
  every i in 0..found.size {
    from < found[i].end <= to and every j in 0..i { found[j].end < found[i].end }
  }
}

pub spec fn end_outside_code(found: [Mention], text: [Char]) -> Bool {
  every mention in found {
    text.get(mention.end - 1) is some(last) and not may_be_code(last)
  }
}

pub fn find(text: [Char], setup: Setup) -> List<Mention> {
  claim are_in_order(result, 0, text.size)
  claim end_outside_code(result, text)

  var found = List<Mention>(), offset = 0, line_number = 1, previous: Line? = none
  var layout = Layout {}
  while offset < text.size {
    invariant offset >= 0 and are_in_order(found, 0, min(offset, text.size))
    invariant end_outside_code(found, text)

    rest = text[offset..]
    chars = rest[..rest.find('\n') else rest.size]
    if chars.any(is_digit) {
      var line = Line(tokens.split(chars, setup.names), setup.order)
      var here = line.mentions(line_number, offset)
      prove end_outside_code(here, text)
      if previous is some(above) {
        if above.ends_with_date() and line.starts_with_year() { found[found.size - 1].doubt_year() }

        if above.ends_with_year() and line.first_date == 0 { here[0].doubt_year() }
      }

      if not here.is_empty() { here[0].may_be_wrapped = breaks_off(text[..offset]) }
      footing = layout.pass_line(chars, here)
      set_footing(edit here, footing)
      found.append(here)
      previous = line
    } else {
      _ = layout.pass_line(chars, [])
      previous = none
    }

    offset += chars.size + 1
    line_number += 1
  }

  add_month_clues(edit found, text, setup.names)
  add_hints(edit found, text, setup.names)
  found
}

const words_before_dates: List<Text> = [
  "on", "of", "by", "to", "from", "for", "since", "until", "till", "before", "after", "the", "and",
  "is", "was", "due", "dated",
]

// The last of these whole lines ends in a word that a date may follow.
fn breaks_off(lines: [Char]) -> Bool {
  last = lines.find_last_where(c => not c.is_space()) else return false
  if lines[last..].count(c => c == '\n') > 1 { return false }
  first = (lines[..last].find_last_where(c => c.is_space()) else -1) + 1
  words_before_dates.has(Text.from_chars(lines[first..=last]).lower_ascii())
}

// The writer may have given a year that wasn't read, and then inferring one would overrule them.
fn Mention.doubt_year(edit self) {
  if @role != :day or @has_year() { return }
  @role = :unclear(:split_year)
  @shapes.clear()
}

fn Line.ends_with_date(self) -> Bool {
  @used > 0 and @tokens[@used..].all(token => token.kind == :symbol(','))
}

fn Line.starts_with_year(self) -> Bool {
  opening = Line(@tokens.first_items(2), @order)  // A later date may have used these up.
  @first_date != 0 and opening.year_at(0)?.year is some(:full(year)) and is_likely_year(year)
}

fn Line.ends_with_year(self) -> Bool {
  @year_before(@tokens.size)?.year is some(:full(year)) and is_likely_year(year)
}

spec fn Line.end(self) -> Int { @tokens.last()?.end else 0 }

fn Line.mentions(edit self, line_number: Int, offset: Int) -> List<Mention> {
  proved require tokens.are_in_order(@tokens, @end())

  claim are_in_order(result, offset, offset + @end())
  claim every mention in result {
    any token in @tokens { mention.end == offset + token.end and not token.is_code() }
  }

  var found = List<Mention>()
  for at in 0..@tokens.size {
    invariant every mention in found {
      every unread in max(at, @used)..@tokens.size { mention.end < offset + @tokens[unread].end }
    }

    core = @phrase_at(at) else {
      if @bare_figures(at, line_number, offset) is some(figures) { found.push(figures) }
      continue
    }

    phrase = @with_era(core)
    if @would_break_name(phrase) { continue }

    leading = if @tokens[phrase.first].kind is :name(:weekday(day)) {
      some(day)
    } else {
      @weekday_before(phrase.first)
    }

    trailing = if leading is none { @weekday_after(phrase.next) } else { none }
    found.push(Mention {
      line: line_number,
      start: offset + @tokens[phrase.first].start,
      end: offset + @tokens[phrase.next - 1].end,
      role: phrase.role,
      shapes: phrase.shapes,
      last_day: phrase.last_day,
      weekday: if trailing is some(place) { @weekday(place) } else { leading },
      digits: phrase.digits,
      is_entry: @dates_entry(phrase),
      is_short: phrase.is_short,
      is_in_heading: @is_heading(),
    })

    @first_date = @first_date else phrase.first
    @used = if trailing is some(place) { place + 1 } else { phrase.next }
  }

  found
}

// The token before `next` isn't code.
spec fn Line.can_end_date(self, next: Int) -> Bool {
  @tokens.get(next - 1) is some(last) and not last.is_code()
}

fn Line.phrase_at(self, at: Int) -> Phrase? {
  claim if result is some(phrase) { @used <= at < phrase.next and @can_end_date(phrase.next) }

  match (try @token(at)).kind {
    :name(:months(months)) => @named_date(at, months)
    :figures(parts, separator) => @numeric_date(at, parts, separator) else @short_date(at)
    :number(_) => @year_heading(at) else @short_date(at)
    else => none
  }
}

fn Line.token(self, at: Int) -> read Token? {
  if at < @used { none } else { @tokens.get(at) }
}

fn Line.means(self, at: Int, meaning: Meaning) -> Bool {
  @token(at)?.kind is some(:name(found)) and found == meaning
}

fn Line.is_word(self, at: Int) -> Bool { @token(at)?.kind is some(:word) }
fn Line.is_month(self, at: Int) -> Bool { @token(at)?.kind is some(:name(:months(_))) }
fn Line.is_day_word(self, at: Int) -> Bool { @token(at)?.kind is some(:name(:day_word(_))) }
fn Line.is_numeric(self, at: Int) -> Bool { @token(at)?.kind is some(:number(_) | :figures(_, _)) }

fn Line.is_symbol(self, at: Int, symbols: Str) -> Bool {
  @token(at)?.kind is some(:symbol(symbol)) and symbols.chars.has(symbol)
}

fn Line.number(self, at: Int) -> Number? {
  if @token(at)?.kind is some(:number(number)) { number } else { none }
}

fn Line.weekday(self, at: Int) -> Weekday? {
  if @token(at)?.kind is some(:name(:weekday(day))) and not @is_everyday_use(at) {
    day
  } else {
    none
  }
}

// Reads गते or तारिख.
fn Line.day_calendar(self, at: Int) -> Calendar? {
  if @token(at)?.kind is some(:name(:day_word(calendar))) { calendar } else { none }
}

fn Line.era(self, at: Int) -> Calendar? {
  if @token(at)?.kind is some(:name(:era(era))) and not @is_everyday_use(at) { era } else { none }
}

// As in "these 3 may be ill" and "13 April, sun all day".
fn Line.is_everyday_use(self, at: Int) -> Bool {
  @token(at)?.form is some(:everyday) and @is_before_words(at)
}

fn Line.is_before_words(self, at: Int) -> Bool {
  @token(at + 1)?.kind is some(:word | :name(:filler | :within | :range))
}

// There's no space between this token and the one before it.
fn Line.touches(self, at: Int) -> Bool {
  0 < at < @tokens.size and @tokens[at - 1].end == @tokens[at].start
}

fn Line.joins(self, at: Int, symbols: Str = "-/.") -> Bool {
  @is_symbol(at, symbols) and @touches(at) and @touches(at + 1)
}

// Takes in a BS or an AD on either side, and keeps the shapes that agree with it.
fn Line.with_era(self, take phrase: Phrase) -> Phrase {
  claim result.next >= old phrase.next
  claim if @can_end_date(old phrase.next) { @can_end_date(result.next) }

  if @era(phrase.first - 1) is not none {
    phrase.first -= 1
  } else if @era(phrase.next) is some(era) {
    // In "13 April 2024 BS 2081 Baisakh 1", the era is the second date's.
    if phrase.shapes.any(shape => shape.calendar == era) or not @is_numeric(phrase.next + 1) {
      phrase.next += 1
    }
  }

  for at in phrase.first..phrase.next {
    if @era(at) is some(era) { phrase.shapes.retain(shape => shape.calendar == era) }
  }

  phrase
}

// A counterpart would break a file name, a link or a sample's code, such as IMG_13Apr2024.jpg.
fn Line.would_break_name(self, phrase: Phrase) -> Bool {
  (first, next) = (phrase.first, phrase.next)
  if [first - 2, first - 1].all(at => @is_symbol(at, "[")) and @is_symbol(next, "]#|") {
    return true
  }

  for at in first + 1..next {
    if not @touches(at) { return false }
  }

  @is_tied_to_word(first, -1) or @is_tied_to_word(next - 1, 1)
}

// The limit keeps a long row of dates from taking quadratic time.
const max_file_name_tokens = 20

// Goes from the token `from` in the direction of `step`, over what a file's name may be made of.
fn Line.is_tied_to_word(self, from: Int, step: Int) -> Bool {
  for distance in 1..=max_file_name_tokens {
    at = from + distance * step
    if not @touches(max(at, at - step)) { return false }
    match @tokens[at].kind {
      :word => return true
      // A dash or dots in prose, as in "2024-04-13--rain".
      :symbol('-' | '.') if @tokens[at - step].kind == @tokens[at].kind => return false
      :symbol(symbol) if symbol is not '-' | '/' | '.' | '_' | '=' | '\\' => return false
      else => {}
    }
  }

  false
}

// Skips Markdown's stars and underscores, from the token `from` in the direction of `step`.
fn Line.past_emphasis(self, from: Int, step: Int) -> Int {
  claim if step == 1 { result >= from }

  var at = from
  while @is_symbol(at, "*_") { at += step }
  at
}

fn Line.weekday_before(self, first: Int) -> Weekday? {
  var at = @past_emphasis(first - 1, -1)
  if @means(at, :filler) { at = @past_emphasis(at - 1, -1) }
  if @is_symbol(at, ",:-–—)|") { at = @past_emphasis(at - 1, -1) }
  @weekday(at)
}

// Returns the position of the weekday.
fn Line.weekday_after(self, from: Int) -> Int? {
  next = @past_emphasis(from, 1)
  at = if @is_symbol(next, ",:-–—([|") { @past_emphasis(next + 1, 1) } else { next }
  _ = try @weekday(at)

  // In "16 April: Sun all day", the entry's text has begun.
  if @is_symbol(next, ":-–—") and @is_before_words(at) { return none }

  // In "12 April, Sat 13 April", the weekday is the second date's.
  second = if @is_symbol(at + 1, ",") and at > next { at + 2 } else { at + 1 }
  if @begins_date(@past_emphasis(second, 1)) { none } else { at }
}

fn Line.begins_date(self, first: Int) -> Bool {
  // A month is at most three tokens into its date, as in "13th of April".
  for at in first..=first + 3 {
    if @phrase_at(at)?.first == first { return true }
  }

  false
}

fn Line.dates_entry(self, phrase: Phrase) -> Bool {
  if not @opens_entry(phrase.first) or phrase.role == :unclear(:fraction) { return false }

  // "March 2022 was dry" is prose.
  phrase.role is not :period(_) or @is_heading() or not @tokens[phrase.next..].any(is_prose_token)
}

// An entry's date is the first on its line. The line is a heading, or has no prose before the date.
fn Line.opens_entry(self, first: Int) -> Bool {
  @used == 0 and (@is_heading() or first <= @first_prose)
}

fn Line.is_heading(self) -> Bool {
  @is_symbol(if @is_symbol(0, "\u{feff}") { 1 } else { 0 }, "#")
}

fn is_prose_token(token: Token) -> Bool {
  token.kind is :word | :code | :name(:within | :other_year | :range | :that_is | :choice)
}
