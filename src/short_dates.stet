// Days with no month: १५ गते, 6 तारिख, १०-१२ गते and "Tuesday the 16th". Each has a shape for every
// month of the calendars that it may be in.
part of mentions

fn Line.short_date(self, at: Int) -> Phrase? {
  claim if result is some(phrase) { at < phrase.next and @can_end_date(phrase.next) }

  days = try @short_days(at)
  calendar = @day_calendar(days.next - 1) else @day_calendar(at + 1)
  first = if calendar is none { try @opening_weekday(days) } else { at }
  if @is_in_named_date(days) { return none }

  var months = List<NamedMonth>()
  for one in Calendar.all {
    if calendar is not none and calendar != one { continue }
    for month in 1..=12 { months.push(NamedMonth { calendar: one, month }) }
  }

  Phrase { ..days.phrase(months, :omitted), first, is_short: true }
}

// In "३ गते-15 April" and "३ गते-15 तारिख", the second day is another date's.
fn Line.short_days(self, at: Int) -> DayPart? {
  claim if result is some(days) { at < days.next and @can_end_date(days.next) }

  days = try @days_at(at)
  calendars = (@day_calendar(at + 1), @day_calendar(days.next - 1))
  is_mixed = calendars is (some(first), some(last)) and first != last
  if is_mixed or @has_month_beside(days.next, 1) { @day_at(at) } else { days }
}

fn Line.is_in_named_date(self, days: DayPart) -> Bool {
  [days.next, days.next + 1].any(month => {
    @token(month)?.kind is some(:name(:months(months)))
      and @named_date(month, months) is some(date)
      and date.first <= days.first
  })
}

// Returns the position of the weekday, if that and the day begin an entry.
fn Line.opening_weekday(self, day: DayPart) -> Int? {
  var at = @past_emphasis(day.first - 1, -1)
  if @means(at, :filler) { at -= 1 }
  if @is_symbol(at, ",") { at = @past_emphasis(at - 1, -1) }
  if @token(at)?.kind is not some(:name(:weekday(_))) or not @opens_entry(at) { return none }

  // As in the heading "Hours of sun 7".
  if @tokens[at].form == :everyday and @is_word_or_figure(at - 1) { return none }

  // As in "Sun 28,000" and "Sun 28-day".
  next = if @joins(day.next, ",-") { day.next + 1 } else { day.next }
  if @is_word_or_figure(next) or day.last is not none { none } else { at }
}

fn Line.is_word_or_figure(self, at: Int) -> Bool {
  @token(at) is some(token) and token.kind is not :symbol(_)
}
