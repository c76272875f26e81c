// Finds the years that aren't part of any date, but may be meant for one that has none, as in "In
// 2022 the flood came on 12 April". A hint may be a count or a height, so it only ever adds a
// rival.
part of mentions

pub type Hint =
  | years(first: WrittenYear, count: Int)
  | range_end(List<Shape>)  // as in "12 April to 15 April 2022"

fn add_hints(edit found: [Mention], text: [Char], names: Names) {
  claim every at, mention in found { mention.end == (old found)[at].end }

  paragraphs = paragraphs_in(text, :year)
  sentences = years_in_sentences(Notes { text, paragraphs, found, names })

  // A short date may be flagged, so a title above it is a hint for the next full entry too.
  var last_entry_end = 0, last_full_entry_end = 0
  for at in 0..found.size {
    if found[at].lacks_year() {
      found[at].is_in_sentence = sentences.has(found[at].start)
      from = if found[at].is_short { last_entry_end } else { last_full_entry_end }
      clues = clues_for(found[at], from, sentences, Notes { text, paragraphs, found, names })
      found[at].hints = clues.hints
      found[at].nearest_hints = clues.nearest

      // It keeps its shapes, since it may still be the counterpart of a date that has a year.
      if clues.is_in_words { found[at].role = :unclear(:other_year) }
    }

    if found[at].is_entry { last_entry_end = found[at].end }
    if found[at].is_full_entry() { last_full_entry_end = found[at].end }
  }
}

type Notes { text: [Char], paragraphs: [Stretch], found: [Mention], names: read Names }

// What the words around a date say about its year.
type YearClues {
  hints: List<Hint> = [],
  nearest: List<Hint> = [],   // No hint settles the year unless all of these agree.
  is_in_words: Bool = false,  // as in "last year"
}

pub type Side = before | after

// Counts those between a date and `token`, which is in the `chars` on this side of it.
pub fn Side.line_breaks(self, token: Token, chars: [Char]) -> Int {
  passed = if self == :after { chars[..token.start] } else { chars[token.end..] }
  passed.count(c => c == '\n')
}

fn clues_for(
  date: Mention,
  last_entry_end: Int,
  sentences: Map<Int, YearClues>,
  notes: Notes,
) -> YearClues {
  var clues = YearClues {}
  for side in Side.all { clues.search_beside(date, side, notes) }
  if sentences.get(date.start) is some(sentence) { clues.add_sentence(sentence) }
  if date.is_entry { clues.search_titles(last_entry_end, date.start, notes) }
  clues
}

// The hints so far are those beside the date, so they count among the nearest.
fn YearClues.add_sentence(edit self, sentence: YearClues) {
  @nearest = @hints + sentence.nearest
  for year in sentence.hints { @hints.push_unique(year) }
  if sentence.is_in_words { @is_in_words = true }
}

// Returns the date that `place` is in, if it has a year of its own.
fn Notes.full_date_at(self, place: Int) -> read Mention? {
  date = try @found.get(@found.partition_point(other => other.end <= place))
  if date.start <= place and date.has_year() { date } else { none }
}

// Goes outward from the date, a token at a time.
fn YearClues.search_beside(edit self, date: Mention, side: Side, notes: Notes) {
  paragraph = notes.paragraphs[notes.paragraphs.partition_point(each => each.end < date.end)]
  near = Excerpt(stretch_beside(date, side, paragraph, notes.text), notes.text, notes.names)
  Excerpt { line, chars, .. } = near
  var is_beside = true
  for step in 0..line.tokens.size {
    at = if side == :after { step } else { line.tokens.size - 1 - step }
    token = line.tokens[at]
    if side.line_breaks(token, chars) > (if is_beside { 1 } else { 0 }) { return }
    if near.ends_search_beside(at, side) { return }

    // A date in prose already goes by the full dates in its entry.
    if notes.full_date_at(near.place(at)) is some(other) {
      if date.is_entry and side == :after { @hints.push(:range_end(other.shapes)) }
      return
    }

    if line.means(at, :other_year) { @is_in_words = true }
    if line.loose_year(at) is some(year) {
      is_count = side == :after and line.is_symbol(at - 1, "-–—.([") and line.is_word(at + 1)
      if line.is_called_year(at, chars) or (is_beside and not is_count) { @hints.push(year) }
    }

    // What an entry goes on to say isn't about its own date.
    is_beside = is_beside and not parts_date_from_year(token, chars)
    follows_entry = side == :after and not date.may_be_mid_sentence()
    if follows_entry and (line.means(at, :within) or not is_beside) { return }

    // The rest of its sentence has been read already.
    if date.is_in_sentence and not is_beside { return }
  }
}

const words_within_dates: List<Text> = ["gate", "sal", "year", "on", "through", "till", "until"]

fn parts_date_from_year(token: Token, chars: [Char]) -> Bool {
  if token.kind == :code { return true }
  token.kind == :word and not words_within_dates.has(token.text_in(chars).lower_ascii())
}

// Looks through the whole lines in `from..to` for a heading with a year, or a year by itself.
fn YearClues.search_titles(edit self, from: Int, to: Int, notes: Notes) {
  for stretch in lines_in(Stretch { start: from, end: to }, notes.text) {
    chars = notes.text[stretch.start..stretch.end]
    is_whole = (stretch.start > from or from == 0) and stretch.end < to
    if not is_whole or not chars.any(is_digit) { continue }

    line = Line(tokens.split(chars, notes.names), none)
    if not line.is_title() { continue }
    for at, token in line.tokens {
      if line.loose_year(at) is some(year)
          and notes.full_date_at(stretch.start + token.start) is none {
        @hints.push_unique(year)
      }
    }
  }
}

fn Line.is_title(self) -> Bool {
  @is_heading()
    or @tokens.count(token => token.kind is not :symbol(_) | :name(:era(_) | :year_word)) == 1
}

// Reads 2022, 2080/81, '22, ७९ साल or ०७९.
fn Line.loose_year(self, at: Int) -> Hint? {
  // Other spans, such as 1900-2100, are likelier to be hours or heights.
  if @token(at)?.kind is some(:figures([first, second], '-' | '–' | '/')) {
    if (first.value % 100 + 1) % 100 != second.value % 100 { return none }
    return :years(try @opening_year(at), 2)
  }

  :years(try @opening_year(at), 1)
}

fn Line.opening_year(self, at: Int) -> WrittenYear? {
  number = match (try @token(at)).kind {
    :number(only) => only
    :figures(parts, separator) if separator != '.' => parts[0]
    else => return none
  }

  if number.is_money or @is_measured(at) { return none }
  match (number.width, number.value) {
    (4, year) if is_likely_year(year) => :full(year)
    (3, 0..=99) if number.digits == :devanagari => :short(number.value)
    (2, 0..=99) if @has_apostrophe(at) or @means(at + 1, :year_word) => :short(number.value)
    else => none
  }
}

// Neither 5'11 nor '12' has one.
fn Line.has_apostrophe(self, at: Int) -> Bool {
  @is_symbol(at - 1, "'‘’")
    and @touches(at)
    and not (@is_numeric(at - 2) and @touches(at - 1))
    and not @is_symbol(at + 1, "'’")
}

fn Line.is_called_year(self, at: Int, chars: [Char]) -> Bool {
  @token(at - 1)?.kind is some(:name(:within | :filler | :era(_)))
    or @token(at + 1)?.kind is some(:name(:year_word | :era(_)))
    or @opening_year(at) is some(:short(_))
    or (@token(at + 1) is some(next) and is_postposition(next.text_in(chars)))
}
