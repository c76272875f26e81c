// Finds what the words around a short date say about its month. That can only get it flagged.
part of mentions

pub data MonthClues { named: List<NamedMonth> = [], has_month_word: Bool = false }

// The writer may have meant another month than that of `date`.
pub fn MonthClues.cast_doubt_on(self, date: Date) -> Bool {
  @has_month_word
    or @named.any(named => named.calendar == date.calendar and named.month != date.month)
}

fn add_month_clues(edit found: [Mention], text: [Char], names: Names) {
  claim every at, mention in found { mention.end == (old found)[at].end }

  if not has_short_date(found) { return }
  add_heading_months(edit found, text, names)
  var first = 0
  for paragraph in paragraphs_in(text, :month) {
    next = position_after(paragraph, first, found)
    add_paragraph_months(edit found[first..next], paragraph, text, names)
    first = next
  }
}

fn has_short_date(dates: [Mention]) -> Bool { dates.any(date => date.is_short) }

// A heading such as "# Jeth" speaks for the dates below it, as far as the next entry.
fn add_heading_months(edit found: [Mention], text: [Char], names: Names) {
  claim every at, mention in found { mention.end == (old found)[at].end }

  var named = List<NamedMonth>(), next = 0
  for stretch in lines_of(text) {
    line = without_indent(text[stretch.start..stretch.end])
    if line.first() == '#' and only_month(line, names) is some(months) { named = months }
    while next < found.size and found[next].start < stretch.end {
      if found[next].is_short { found[next].month_clues.named = named }
      if found[next].is_entry { named.clear() }
      next += 1
    }
  }
}

fn only_month(line: [Char], names: Names) -> List<NamedMonth>? {
  if line.any(is_digit) { return none }
  kinds = tokens.split(line, names).map(token => token.kind)
  [:name(:months(months))] =
    kinds.filter(kind => kind is not :symbol(_) | :name(:filler)) else return none
  months
}

fn add_paragraph_months(edit dates: [Mention], paragraph: Stretch, text: [Char], names: Names) {
  claim every at, mention in dates { mention.end == (old dates)[at].end }

  if not has_short_date(dates) { return }
  for stretch in passages_in(paragraph, text, dates, :month) {
    if not has_short_date(mentions_in(stretch, dates)) { continue }
    passage = Excerpt(stretch, text, names)
    for sentence in passage.sentences() {
      (first, next) = positions_in(sentence.stretch, dates)
      add_sentence_months(edit dates[first..next], sentence, passage, names)
    }
  }
}

fn add_sentence_months(edit dates: [Mention], sentence: Sentence, passage: Excerpt, names: Names) {
  claim every at, mention in dates { mention.end == (old dates)[at].end }

  if not has_short_date(dates) { return }
  clues = MonthClues.of(sentence, passage)
  for edit date in dates {
    if not date.is_short { continue }
    date.month_clues.named.extend(clues.named)
    date.month_clues.has_month_word = clues.has_month_word

    at = passage.line.tokens.partition_point(token => passage.start + token.end <= date.start)
    if ends_in_misspelled_month(passage.line.tokens[sentence.first..at], passage.chars, names) {
      date.role = :unclear(:misspelled_month)
      date.shapes.clear()
    }
  }
}

fn MonthClues.of(sentence: Sentence, passage: Excerpt) -> MonthClues {
  Excerpt { line, chars, .. } = passage
  var clues = MonthClues {}
  for at in sentence.first..sentence.next {
    token = line.tokens[at]

    // "We may go" names no month, though "3 may" does.
    is_name = token.form != :everyday or line.day_at(line.place_of_day_before(at)) is not none
    if is_name and token.kind is :name(:months(months)) {
      for month in months { clues.named.push_unique(month) }
    }

    // It may have any ending, as in महिनाभित्र.
    if token.chars_in(chars) is ['म', 'ह', '\u{93f}' | '\u{940}', 'न', '\u{93e}', ..] {
      clues.has_month_word = true
    }
  }

  clues
}

fn ends_in_misspelled_month(before: [Token], chars: [Char], names: Names) -> Bool {
  word =
    before.last_where(token => token.kind is not :symbol('*' | '_' | '-' | ',')) else return false
  word.kind == :word and names.resembles_any(word.key_in(chars), :bs)
}
