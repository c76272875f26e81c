// Dates in figures: 2081-01-15, २०८१।१।१५, 27/04/24 and 27/4. They may be in either calendar.
part of mentions

// The parts of a date, taken in one order.
data Arrangement { order: Order, year: WrittenYear, month: Month, day: Day }

fn Line.numeric_date(self, at: Int, parts: [Number], separator: Char) -> Phrase? {
  if separator == ':' or @is_measured(at) { return none }

  // Figures without a full year could be a version, a mix or a fraction, so they need some sign.
  is_cued = @has_cue(at)
  is_expected = is_cued or @opens_entry(at)
  if is_expected and separator == '/' and @days_of_named_month(at) is some(days) { return days }

  arrangements = arrange(parts)
  if not has_full_year(parts) {
    is_date = match (parts.size, separator) {
      (3, '/' | '।') => true
      (3, '-' | '–') | (2, '/' | '।') => is_expected
      (3, _) => is_cued
      else => false
    }

    if not is_date or arrangements.is_empty() { return none }
  }

  if not is_cued and may_be_fraction(parts) and @is_before_words(at) {
    return unclear(at, at + 1, :fraction)
  }

  next = if @is_day_word(at + 1) { at + 2 } else { at + 1 }
  Phrase {
    first: at,
    next,
    role: :day,
    shapes: numeric_shapes(arrangements, @order),
    digits: parts[0].digits,
  }
}

// "12/13 October" isn't 13 December. It takes in any day after the month, which could otherwise get
// a second counterpart in "15/4 बैशाख ३ गते".
fn Line.days_of_named_month(self, at: Int) -> Phrase? {
  month = at + 1
  if not (@is_day_range(at) and @is_month(month)) or @is_everyday_use(month) { return none }
  unclear(at, @days_after(month)?.next else month + 1, :range)
}

// Reads figures that `numeric_date` passed over, in case they're the counterpart of another date.
fn Line.bare_figures(self, at: Int, line_number: Int, offset: Int) -> Mention? {
  token = try @token(at)
  :figures(parts, separator) = token.kind else return none
  if separator == ':' or (parts.size == 2 and separator is not '/' | '।') { return none }
  if @is_measured(at) or @is_month(at + 1) { return none }
  if may_be_fraction(parts) and @is_before_words(at) { return none }

  shapes = numeric_shapes(arrange(parts), @order)
  if shapes.is_empty() { return none }
  Mention {
    line: line_number,
    start: offset + token.start,
    end: offset + token.end,
    role: :bare_figures,
    shapes,
    weekday: none,
    digits: parts[0].digits,
    is_entry: false,
  }
}

// A weekday, an era or गते shows that figures are a date.
fn Line.has_cue(self, at: Int) -> Bool {
  next = @past_emphasis(at + 1, 1)
  @weekday_before(at) is not none
    or @weekday(if @is_symbol(next, ",(") { @past_emphasis(next + 1, 1) } else { next }) is not none
    or (@era(at - 1) else @era(at + 1)) is not none
    or @is_day_word(at + 1)
}

fn has_full_year(parts: [Number]) -> Bool {
  [first, middle, last] = parts else return false
  (year, day) = if first.width == 4 { (first, last) } else { (last, first) }
  year.width == 4 and is_likely_year(year.value) and middle.width <= 2 and day.width <= 2
}

fn may_be_fraction(parts: [Number]) -> Bool {
  parts is [top, bottom]
    and top.value < bottom.value
    and parts.all(part => part.width == 1 or part.value >= 10)
}

fn arrange(parts: [Number]) -> List<Arrangement> {
  Order.all.filter_map(order => match (order, parts) {
    (:day_first, [day, month]) | (:month_first, [month, day]) =>
      arrangement(order, :omitted, month, day)
    (:day_first, [day, month, year])
        | (:month_first, [month, day, year])
        | (:year_first, [year, month, day]) => {
      arrangement(order, try numeric_year(year), month, day)
    }
    else => none
  })
}

fn arrangement(order: Order, year: WrittenYear, month: Number, day: Number) -> Arrangement? {
  if month.width > 2 or day.width > 2 { return none }
  Arrangement { order, year, month: try Month.of(month.value), day: try Day.of(day.value) }
}

fn numeric_year(number: Number) -> WrittenYear? {
  match (number.width, number.value) {
    (4, year) if is_likely_year(year) => :full(year)
    (2 | 3, 0..=99) => :short(number.value)
    else => none
  }
}

// The team's usual order is the only one, unless it makes no sense of these figures.
fn numeric_shapes(arrangements: [Arrangement], usual: Order?) -> List<Shape> {
  has_usual = arrangements.any(parts => parts.order == usual)
  var shapes = List<Shape>()
  for parts in arrangements {
    if has_usual and parts.order != usual { continue }
    for calendar in Calendar.all {
      shapes.push_unique(Shape { calendar, year: parts.year, month: parts.month, day: parts.day })
    }
  }

  shapes
}

// A heading that's only a year, such as "# 2081".
fn Line.year_heading(self, at: Int) -> Phrase? {
  if not (@is_heading() and @is_symbol(at - 1, "#")) { return none }
  part = try @year_at(at)
  end = if @era(part.next) is none { part.next } else { part.next + 1 }
  if end < @tokens.size or not (part.year is :full(year) and is_likely_year(year)) { return none }

  Phrase { first: at, next: part.next, role: :period(12), shapes: new_years_days(part.year) }
}

pub fn new_years_days(year: WrittenYear) -> List<Shape> {
  Calendar.all.map(calendar => Shape { calendar, year, month: 1, day: 1 })
}
