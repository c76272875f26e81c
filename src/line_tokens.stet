// A line's tokens, and the questions that each kind of date asks about them. A position that's off
// the line, or in an earlier date, has no token.
part of mentions

// The tokens of a line, and some positions among them.
type Line {
  tokens: List<Token>,
  order: Order?,
  first_prose: Int,
  first_date: Int? = none,
  used: Int = 0,  // The tokens before this belong to earlier dates.
}

fn Line.new(take all: List<Token>, order: Order?) -> Line {
  Line { first_prose: all.find_where(is_prose_token) else all.size, tokens: all, order }
}

fn is_prose_token(token: Token) -> Bool {
  token.kind is :word | :code | :name(:within | :other_year | :range | :that_is | :choice)
}

spec fn Line.end(self) -> Int { @tokens.last()?.end else 0 }

// The token before `next` isn't code.
spec fn Line.can_end_date(self, next: Int) -> Bool {
  @tokens.get(next - 1) is some(last) and not last.is_code()
}

fn Line.token(self, at: Int) -> read Token? {
  if at < @used { none } else { @tokens.get(at) }
}

fn Line.means(self, at: Int, meaning: Meaning) -> Bool {
  @token(at)?.kind is some(:name(found)) and found == meaning
}

fn Line.is_word(self, at: Int) -> Bool { @token(at)?.kind is some(:word) }
fn Line.is_month(self, at: Int) -> Bool { @token(at)?.kind is some(:name(:months(_))) }
fn Line.is_day_word(self, at: Int) -> Bool { @token(at)?.kind is some(:name(:day_word(_))) }
fn Line.is_numeric(self, at: Int) -> Bool { @token(at)?.kind is some(:number(_) | :figures(_, _)) }

fn Line.is_symbol(self, at: Int, symbols: Str) -> Bool {
  @token(at)?.kind is some(:symbol(symbol)) and symbols.chars.has(symbol)
}

fn Line.number(self, at: Int) -> Number? {
  if @token(at)?.kind is some(:number(number)) { number } else { none }
}

// Reads गते or तारिख.
fn Line.day_calendar(self, at: Int) -> Calendar? {
  if @token(at)?.kind is some(:name(:day_word(calendar))) { calendar } else { none }
}

fn Line.era(self, at: Int) -> Calendar? {
  if @token(at)?.kind is some(:name(:era(era))) and not @is_everyday_use(at) { era } else { none }
}

// As in "these 3 may be ill" and "13 April, sun all day".
fn Line.is_everyday_use(self, at: Int) -> Bool {
  @token(at)?.form is some(:everyday) and @is_before_words(at)
}

fn Line.is_before_words(self, at: Int) -> Bool {
  @token(at + 1)?.kind is some(:word | :name(:filler | :within | :range))
}

// There's no space between this token and the one before it.
fn Line.touches(self, at: Int) -> Bool {
  0 < at < @tokens.size and @tokens[at - 1].end == @tokens[at].start
}

fn Line.joins(self, at: Int, symbols: Str = "-/.") -> Bool {
  @is_symbol(at, symbols) and @touches(at) and @touches(at + 1)
}

// Skips Markdown's stars and underscores, from the token `from` in the direction of `step`.
fn Line.past_emphasis(self, from: Int, step: Int) -> Int {
  claim if step == 1 { result >= from }

  var at = from
  while @is_symbol(at, "*_") { at += step }
  at
}

fn Line.is_heading(self) -> Bool {
  @is_symbol(if @is_symbol(0, "\u{feff}") { 1 } else { 0 }, "#")
}
