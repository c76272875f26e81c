// Finds what the words around a short date say about its month. That can only get it flagged.
part of mentions

pub data MonthClues { named: List<NamedMonth> = [], has_month_word: Bool = false }

// The writer may have meant another month than that of `date`.
pub fn MonthClues.cast_doubt_on(self, date: Date) -> Bool {
  @has_month_word
    or @named.any(named => named.calendar == date.calendar and named.month != date.month)
}

// A passage is the lines that a sentence may wrap over.
fn add_month_clues(edit found: [Mention], text: [Char], names: Names) {
  claim every at, mention in found { mention.end == (old found)[at].end }

  if not found.any(mention => mention.is_short) { return }
  var passage = 0, first = 0, next = 0, may_wrap = false
  var title = List<NamedMonth>()
  for stretch in lines_of(text) {
    Stretch { start, end } = stretch
    line = without_indent(text[start..end])
    is_entry = found.get(next) is some(date) and date.is_entry and date.start < end
    if not may_wrap
        or begins_paragraph(line)
        or (is_entry and not continues_sentence(found[next], text)) {
      read_passage(edit found[first..next], text[passage..start], passage, names)
      (passage, first) = (start, next)
    }

    may_wrap = not is_entry and line is not [] | ['#' | '|', ..]

    // A heading such as "# Jeth" speaks for the dates below it, as far as the next entry.
    if line.first() == '#' and only_month(line, names) is some(months) { title = months }
    while next < found.size and found[next].start < end {
      if found[next].is_short { found[next].month_clues.named = title }
      if found[next].is_entry { title.clear() }
      next += 1
    }
  }

  read_passage(edit found[first..], text[passage..], passage, names)
}

fn begins_paragraph(line: [Char]) -> Bool {
  line is [] | ['#' | '|', ..] or is_list_item(line) or line.first() == hidden
}

// The date begins a line, but reads as part of a sentence.
fn continues_sentence(date: Mention, text: [Char]) -> Bool {
  next = text[date.end..].first_where(c => c != ' ') else ' '
  date.may_be_wrapped or (date.is_short and (is_word_char(next) or next == '।'))
}

fn only_month(line: [Char], names: Names) -> List<NamedMonth>? {
  if line.any(is_digit) { return none }
  kinds = tokens.split(line, names).map(token => token.kind)
  [:name(:months(months))] =
    kinds.filter(kind => kind is not :symbol(_) | :name(:filler)) else return none
  months
}

// Gives each short date the clues in its sentence. `chars` begins `offset` into the notes.
fn read_passage(edit dates: [Mention], chars: [Char], offset: Int, names: Names) {
  claim every at, mention in dates { mention.end == (old dates)[at].end }

  if not dates.any(date => date.is_short) { return }
  line = Line(tokens.split(chars, names), none)
  var clues = MonthClues {}, first = 0, end = 0
  for edit date in dates {
    if not date.is_short { continue }
    at = line.tokens.partition_point(token => offset + token.end <= date.start)
    while end <= at {
      first = end
      (clues, end) = line.read_sentence(first, chars)
    }

    date.month_clues.named.extend(clues.named)
    date.month_clues.has_month_word = clues.has_month_word
    if ends_in_misspelled_month(line.tokens[first..at], chars, names) {
      date.role = :unclear(:misspelled_month)
      date.shapes.clear()
    }
  }
}

// Returns the clues in the sentence that begins at the token `first`, and where the next begins.
fn Line.read_sentence(self, first: Int, chars: [Char]) -> (MonthClues, Int) {
  var clues = MonthClues {}, at = first
  while @tokens.get(at) is some(token) and not @ends_sentence(at, :before, chars) {
    // "We may go" names no month, though "3 may" does.
    is_name = token.form != :everyday or @day_at(@place_of_day_before(at)) is not none
    if is_name and token.kind is :name(:months(months)) {
      for month in months { clues.named.push_unique(month) }
    }

    // It may have any ending, as in महिनाभित्र.
    if token.chars_in(chars) is ['म', 'ह', '\u{93f}' | '\u{940}', 'न', '\u{93e}', ..] {
      clues.has_month_word = true
    }

    at += 1
  }

  (clues, at + 1)
}

fn ends_in_misspelled_month(before: [Token], chars: [Char], names: Names) -> Bool {
  word =
    before.last_where(token => token.kind is not :symbol('*' | '_' | '-' | ',')) else return false
  word.kind == :word and names.resembles_any(word.key_in(chars), :bs)
}
