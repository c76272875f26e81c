// Finds the weekday that goes with a date.
part of mentions

fn Line.weekday(self, at: Int) -> Weekday? {
  if @token(at)?.kind is some(:name(:weekday(day))) and not @is_everyday_use(at) {
    day
  } else {
    none
  }
}

fn Line.weekday_before(self, first: Int) -> Weekday? {
  var at = @past_emphasis(first - 1, -1)
  if @means(at, :filler) { at = @past_emphasis(at - 1, -1) }
  if @is_symbol(at, ",:-–—)|") { at = @past_emphasis(at - 1, -1) }
  @weekday(at)
}

// Returns the position of the weekday.
fn Line.weekday_after(self, from: Int) -> Int? {
  next = @past_emphasis(from, 1)
  at = if @is_symbol(next, ",:-–—([|") { @past_emphasis(next + 1, 1) } else { next }
  _ = try @weekday(at)

  // In "16 April: Sun all day", the entry's text has begun.
  if @is_symbol(next, ":-–—") and @is_before_words(at) { return none }

  // In "12 April, Sat 13 April", the weekday is the second date's.
  second = if @is_symbol(at + 1, ",") and at > next { at + 2 } else { at + 1 }
  if @begins_date(@past_emphasis(second, 1)) { none } else { at }
}

fn Line.begins_date(self, first: Int) -> Bool {
  // A month is at most three tokens into its date, as in "13th of April".
  for at in first..=first + 3 {
    if @phrase_at(at)?.first == first { return true }
  }

  false
}
