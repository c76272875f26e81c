// Dates with a month's name: 15 Baisakh, April 15th, 2024, and २०८१ साल बैशाख १५ गते.
part of mentions

// A day, a range of days or a year, with the tokens `first..next` that it takes up.
data DayPart { first: Int, next: Int, number: Number, last: Number? = none }
data YearPart { first: Int, next: Int, year: WrittenYear }

fn Line.named_date(self, month: Int, months: [NamedMonth]) -> Phrase? {
  claim if result is some(phrase) { month < phrase.next }
  claim if @is_month(month) and result is some(phrase) { @can_end_date(phrase.next) }

  match (@days_before(month, months), @days_after(month)) {
    // "15 April 10-12" goes on to give hours or a count.
    (some(day), some(after)) if @is_day_range(after.first) and @year_after(after.next) is none =>
      @day_first(day, month, months)
    // "२८ गतेदेखि जेठ २" begins with a short date.
    (some(_), some(day)) if @is_range_word(month - 1, :onward) => @month_first(month, day, months)
    (some(before), some(after)) => @between_numbers(before, month, after, months)
    (some(day), none) => @day_first(day, month, months)
    (none, some(day)) => @month_first(month, day, months)
    (none, none) => @without_day(month, months)
  }
}

fn Line.day_first(self, day: DayPart, month: Int, months: [NamedMonth]) -> Phrase? {
  is_plainly_date =
    @is_day_word(day.next - 1) or @weekday_before(day.first) is not none or @opens_entry(day.first)
  if @is_everyday_use(month) and @is_word(month + 1) and not is_plainly_date { return none }
  (days, next) = if @range_around(day, month, months) is some(range) {
    (range, range.next)
  } else {
    (day, month + 1)
  }

  @dated(day.first, next, days, months, @year_after(next) else @year_before(day.first))
}

fn Line.month_first(self, month: Int, day: DayPart, months: [NamedMonth]) -> Phrase? {
  claim if result is some(phrase) {
    phrase.next >= day.next and if @can_end_date(day.next) { @can_end_date(phrase.next) }
  }

  (leading, trailing) = (@year_before(month), @year_after(day.next))
  year = if @is_symbol(month - 1, ",") { trailing else leading } else { leading else trailing }
  if year is none {
    // "In April 20 goats died" has a count, and no day.
    if @means(month - 1, :within) { return none }
    if @shared_year(day.next) is some(last) { return unclear(month, last.next, :range) }
    if @day_at(day.next) is some(stray) and stray.number.width == 2 {
      return unclear(month, stray.next, :stray_number)
    }
  }

  @dated(month, day.next, day, months, year)
}

// "Plot 3 April 15" may be April 3 or April 15, and "3 April 24 goats" may have a year or a count.
fn Line.between_numbers(
  self,
  before: DayPart,
  month: Int,
  after: DayPart,
  months: [NamedMonth],
) -> Phrase? {
  if @year_after(month + 1) is not none
      or @is_month(after.next)
      or @range_around(before, month, months) is not none {
    @day_first(before, month, months)
  } else if @year_after(after.next) is not none {
    @month_first(month, after, months)
  } else {
    unclear(before.first, after.next, :stray_number)
  }
}

fn Line.without_day(self, month: Int, months: [NamedMonth]) -> Phrase? {
  if @is_everyday_use(month) { return none }
  if @is_day_range(month - 1) { return unclear(month - 1, month + 1, :range) }
  if @is_day_range(month + 1) { return unclear(month, month + 2, :range) }

  part = try (@year_after(month + 1) else @year_before(month))
  if not (part.year is :full(year) and is_likely_year(year)) { return none }
  shapes = shapes_of(months, part.year, 1)
  Phrase {
    first: min(month, part.first),
    next: max(month + 1, part.next),
    role: :period(1),
    shapes,
  }
}

// Joins the day and month in the tokens `first..next` to their year.
fn Line.dated(
  self,
  first: Int,
  next: Int,
  day: DayPart,
  months: [NamedMonth],
  written: YearPart?,
) -> Phrase {
  claim result.next >= next
  claim result.next == next or result.next == written?.next or @can_end_date(result.next)

  // As in "15 Saun 2080/81", where the year is a fiscal one.
  if written is none and @token(next)?.kind is some(:figures([start, _], _)) and start.width == 4 {
    return unclear(first, next + 1, :stray_number)
  }

  if written is none and @is_in_other_year(first, next) { return unclear(first, next, :other_year) }

  part = written else YearPart { first, next, year: :omitted }
  (from, to) = (min(first, part.first), max(next, part.next))
  if part.year is :full(year) and not is_likely_year(year) {
    return unclear(from, to, :stray_number)
  }

  Phrase { ..day.phrase(months, part.year), first: from, next: to }
}

// It has no shapes if no month has such a day.
fn DayPart.phrase(self, months: [NamedMonth], year: WrittenYear) -> Phrase {
  var phrase = Phrase { first: @first, next: @next, role: :day, digits: @number.digits }
  if @last is some(last) { phrase.last_day = Day.of(last.value) else return phrase }
  phrase.shapes = shapes_of(months, year, @number.value)
  phrase
}

fn Line.is_in_other_year(self, first: Int, next: Int) -> Bool {
  // One token may come between, as in "last year on 15 April".
  [first - 2, first - 1, next, next + 1].any(at => @means(at, :other_year))
}

fn unclear(first: Int, next: Int, doubt: Doubt) -> Phrase {
  Phrase { first, next, role: :unclear(doubt) }
}

fn shapes_of(months: [NamedMonth], year: WrittenYear, number: Int) -> List<Shape> {
  day = Day.of(number) else return []
  months.map(named => Shape { calendar: named.calendar, year, month: named.month, day })
}

fn is_likely_year(year: Int) -> Bool { first_likely_year <= year <= last_likely_year }

fn Line.is_day_range(self, at: Int) -> Bool {
  @token(at)?.kind is some(:figures([from, to], '-' | '–' | '/'))
    and from.width <= 2
    and to.width <= 2
}

fn Line.day_at(self, at: Int) -> DayPart? {
  number = try @number(at)
  is_in_code = (@is_word(at - 1) and @touches(at)) or (@is_word(at + 1) and @touches(at + 1))
  if number.width > 2 or is_in_code or @is_measured(at) { return none }
  DayPart { first: at, next: if @is_day_word(at + 1) { at + 2 } else { at + 1 }, number }
}

fn Line.is_measured(self, at: Int) -> Bool {
  @means(at + 1, :unit) or @is_symbol(at + 1, "%°") or @is_hour(at)
}

// The 7 is an hour in "15 April 7 am", but a day in "April 7 am".
fn Line.is_hour(self, at: Int) -> Bool {
  if not @means(at + 1, :half_day) { return false }
  number = @number(at) else return false
  day = @place_of_day_before(at - 1)
  follows_day = @number(day)?.width is some(1 | 2) or @is_day_range(day)
  is_year = is_likely_year(number.value) or (number.width == 3 and number.value < 100)
  not is_year and (follows_day or not @is_month(at - 1))
}

fn Line.days_before(self, month: Int, months: [NamedMonth]) -> DayPart? {
  at = @place_of_day_before(month)
  if @range_to(at) is some(range) and @suits(range.first + 1, months) { range } else { @day_at(at) }
}

fn Line.place_of_day_before(self, month: Int) -> Int {
  var at = month - 1
  if @means(at, :filler) or @joins(at) { at -= 1 }
  if @is_day_word(at) { at -= 1 }
  at
}

fn Line.days_after(self, month: Int) -> DayPart? {
  has_filler = @means(month + 1, :filler)
  days = try @days_at(if has_filler or @joins(month + 1) { month + 2 } else { month + 1 })
  has_day_word = @is_day_word(days.next - 1) or @is_day_word(days.first + 1)
  if has_filler and not has_day_word { return none }

  // "बैशाखमा २० जना" is 20 people in Baisakh, but "बैशाखको २० गते" is a date.
  is_its_day = has_day_word and days.first == month + 1
  if @tokens[month].form == :inflected and not is_its_day { none } else { days }
}

// Reads 2081, or ०८१ as Nepali shortens it.
fn Line.year_at(self, at: Int) -> YearPart? {
  number = try @number(at)
  if number.is_money or @is_measured(at) { return none }
  year: WrittenYear = match (number.width, number.value) {
    (4, 1000..=9999) => :full(number.value)
    (3, 0..=99) => :short(number.value)
    else => return none
  }

  YearPart { first: at, next: if @means(at + 1, :year_word) { at + 2 } else { at + 1 }, year }
}

fn Line.year_before(self, first: Int) -> YearPart? {
  claim if result is some(year) { @can_end_date(year.next) }

  var at = first - 1
  if @is_symbol(at, ",") or @joins(at) { at -= 1 }
  if @means(at, :year_word) or @era(at) is not none { at -= 1 }
  @year_at(at)
}

fn Line.year_after(self, next: Int) -> YearPart? {
  claim if result is some(year) { year.next >= next and @can_end_date(year.next) }

  // Two digits are only a year in "15 April '24" and "15-Apr-24".
  if @is_symbol(next, "'’") or (@joins(next) and @joins(next - 2)) {
    if @number(next + 1) is some(number) and number.width == 2 {
      return YearPart { first: next, next: next + 2, year: :short(number.value) }
    }
  }

  if @is_symbol(next, "(") and @token(next + 2)?.kind is some(:symbol(')')) {
    return YearPart { ..try @year_at(next + 1), next: next + 3 }
  }

  var at = next
  if @is_symbol(at, ",") or @joins(at) or @means(at, :filler) or @means(at, :within) { at += 1 }
  if @era(at) is not none { at += 1 }
  @year_at(at)
}

// Finds the year after more days, as in "April 12, 13 and 15, 2023".
fn Line.shared_year(self, next: Int) -> YearPart? {
  claim if result is some(year) { year.next >= next and @can_end_date(year.next) }

  var at = next
  while (@is_symbol(at, ",-–&") or @means(at, :range)) and @days_at(at + 1) is some(day) {
    invariant at >= next

    at = day.next
  }

  @year_after(at)
}
