// Two days of one month: 12-15, 12th to 15th, and १० गतेदेखि १५ गतेसम्म.
part of mentions

// Reads a range, or else one day.
fn Line.days_at(self, at: Int) -> DayPart? {
  claim if result is some(days) {
    days.first == at and at < days.next and @can_end_date(days.next)
  }

  @range_at(at) else @day_at(at)
}

fn Line.range_at(self, first: Int) -> DayPart? {
  if not @may_open_range(first) { return none }
  if @token(first)?.kind is some(:figures([from, to], '-' | '–')) {
    return @range_of(first, from, first, to)
  }

  from = try @number(first)
  last = try @place_of_last_day(if @is_day_word(first + 1) { first + 2 } else { first + 1 })

  // "१० गतेदेखि १५ दिन" is 15 days from the 10th.
  may_be_count = @is_day_word(first + 1) or @is_range_word(last - 1, :onward)
  if may_be_count and @is_noun(last + 1) { return none }
  @range_of(first, from, last, try @number(last))
}

fn Line.is_noun(self, at: Int) -> Bool {
  (@is_word(at) or @means(at, :label)) and not @is_range_word(at, :closing)
}

// Reads the range whose last day is in the token `last`.
fn Line.range_to(self, last: Int) -> DayPart? {
  // The first day is at most four tokens back, as in "12th to the 15th".
  for first in last - 4..=last {
    if @range_at(first) is some(range) and range.next > last { return range }
  }

  none
}

// The 3 isn't a day in "Day 3-15 April", "B3 to 15 April" or "'03 to 15 April".
fn Line.may_open_range(self, at: Int) -> Bool {
  if not @is_numeric(at) { return false }
  is_numbering = @means(at - 1, :label) and not @is_range_word(at - 1, :opening)
  not (is_numbering or (@is_word(at - 1) and @touches(at)) or @has_apostrophe(at))
}

// Passes what joins the last day to the first, which ends before the token `next`.
fn Line.place_of_last_day(self, next: Int) -> Int? {
  if @is_range_word(next - 1, :onward) { return next }
  if @joins(next, "-‐‑‒–—") { return next + 1 }
  if not (@means(next, :range) and @tokens[next].in_range is some(:to | :onward)) { return none }
  if @means(next + 1, :filler) { next + 2 } else { next + 1 }
}

// Makes a range of the numbers in the tokens `first` and `last`, if they can be days of one month.
fn Line.range_of(self, first: Int, from: Number, last: Int, to: Number) -> DayPart? {
  if from.width > 2 or to.width > 2 or from.is_money or @is_measured(last) { return none }
  has_ending = @is_word(last + 1) and @touches(last + 1)
  if has_ending and not @is_range_word(last + 1, :closing) { return none }
  next = if has_ending or @is_day_word(last + 1) { last + 2 } else { last + 1 }

  // Each day has its own month in "April 28 to 3 May".
  if @has_month_beside(first - 1, -1) and @has_month_beside(next, 1) { return none }
  DayPart { first, next, number: from, last: to }
}

// Looks at the token `from`, and past any "of" or hyphen there in the direction of `step`.
fn Line.has_month_beside(self, from: Int, step: Int) -> Bool {
  at = if @means(from, :filler) or @joins(from) { from + step } else { from }
  @is_month(at) and not (@is_everyday_use(at) and @is_word(at + 1))
}

// Reads "१० बैशाखदेखि १५ गतेसम्म". It takes गते or तारिख to tell the last day from a count.
fn Line.range_around(self, day: DayPart, month: Int, months: [NamedMonth]) -> DayPart? {
  claim if result is some(range) { month < range.next and @can_end_date(range.next) }

  last = try @place_of_last_day(month + 1)
  if day.last is not none or @day_calendar(last + 1) is none { return none }
  if @has_month_beside(last + 2, 1) or not @suits(last + 1, months) { return none }
  @range_of(day.first, day.number, last, try @number(last))
}

// The गते in "३ गते-15 April" shows that its day isn't in April.
fn Line.suits(self, day_word: Int, months: [NamedMonth]) -> Bool {
  calendar = @day_calendar(day_word) else return true
  months.any(month => month.calendar == calendar)
}

fn Line.is_range_word(self, at: Int, word: RangeWord) -> Bool {
  @token(at) is some(token) and token.in_range == word
}
