// Decides how far a sentence runs. The notes are cut into paragraphs by their layout, those into
// passages by their entries, and those into sentences by their stops.
//
// Three searches go by this. Those of a whole sentence, for a year and for a month, differ only in
// `Sought.content` and `Sought.runs_on`. The third looks for a year just beside a date, and has its
// own limits in `stretch_beside` and `ends_search_beside`. Each difference changes some answer, as
// sentences.tests shows.
part of mentions

// What a sentence is searched for.
type Sought = year | month

// Only the search for a year looks past the > of a quotation. To the search for a month, each
// quoted line is prose, even if it's blank, a heading, a row or a list item.
fn Sought.content(self, line: [Char]) -> [Char] {
  match self {
    :year => without_quoting(line)
    :month => without_indent(line)
  }
}

// A sentence may run from one line of a paragraph to the next, given the dates on each.
fn Sought.runs_on(self, above: [Mention], below: [Mention], text: [Char]) -> Bool {
  match self {
    // It may leave an entry's first line, but not for another's.
    :year => {
      entry = below.first_where(date => date.is_entry) else return true
      not above.any(date => date.is_entry) and is_before_word_or_stop(entry, text)
    }

    // It never leaves an entry's first line. Only a line's first date makes it one, so a line that
    // has bare figures before its entry's date counts as prose.
    :month => {
      if above.first() is some(date) and date.is_entry { return false }
      first = below.first() else return true
      not first.is_entry or continues_sentence(first, text)
    }
  }
}

fn is_before_word_or_stop(date: Mention, text: [Char]) -> Bool {
  next =
    text[date.end..].first_where(c => c == '\n' or not (c.is_space() or c is '*' | '_')) else '\n'

  // The dot of "12 Apr." may be the full stop too.
  is_word_char(next) or next is '.' | '।' | '`' or (next == '\n' and text[date.end - 1] == '.')
}

// The date begins a line, but reads as part of a sentence.
fn continues_sentence(date: Mention, text: [Char]) -> Bool {
  next = text[date.end..].first_where(c => c != ' ') else ' '
  date.may_be_wrapped or (date.is_short and (is_word_char(next) or next == '।'))
}

// A paragraph ends on either side of a line that stands alone, and before a list item. Each line
// that isn't blank is in just one.
fn paragraphs_in(text: [Char], sought: Sought) -> List<Stretch> {
  var paragraphs = List<Stretch>(), may_wrap = false
  for stretch in lines_of(text) {
    line = sought.content(text[stretch.start..stretch.end])
    is_wrapped = may_wrap and not stands_alone(line) and not is_list_item(line)
    if not line.is_empty() { add_line(edit paragraphs, stretch, is_wrapped) }
    may_wrap = not stands_alone(line)
  }

  paragraphs
}

// It's blank, a heading, a table's row or a line of a block.
fn stands_alone(line: [Char]) -> Bool { line is [] | ['#' | '|', ..] or line.first() == hidden }

// A passage is the lines that a sentence may wrap over. `dates` has those in the paragraph.
fn passages_in(
  paragraph: Stretch,
  text: [Char],
  dates: [Mention],
  sought: Sought,
) -> List<Stretch> {
  var passages = List<Stretch>(), above = dates[..0]
  for line in lines_in(paragraph, text) {
    below = mentions_in(line, dates)
    add_line(edit passages, line, not passages.is_empty() and sought.runs_on(above, below, text))
    above = below
  }

  passages
}

fn add_line(edit groups: List<Stretch>, line: Stretch, joins_last: Bool) {
  if joins_last { groups[groups.size - 1].end = line.end } else { groups.push(line) }
}

// A stretch of the notes, split into tokens as if it were one line.
type Excerpt { start: Int, chars: [Char], line: Line }

// The tokens `first..next` of an excerpt, from the first that isn't a symbol, and without the stop.
data Sentence { first: Int, next: Int, stretch: Stretch }

fn Excerpt.new(stretch: Stretch, text: [Char], names: Names) -> Excerpt {
  chars = text[stretch.start..stretch.end]
  Excerpt { start: stretch.start, chars, line: Line(tokens.split(chars, names), none) }
}

// Returns where a token starts in the notes.
fn Excerpt.place(self, at: Int) -> Int { @start + @line.tokens[at].start }

fn Excerpt.sentences(self) -> List<Sentence> {
  var sentences = List<Sentence>(), next = 0
  while @line.tokens[next..].find_where(token => token.kind is not :symbol(_)) is some(skipped) {
    first = next + skipped
    next = first + 1
    while next < @line.tokens.size and not @is_stop(next) { next += 1 }
    stretch = Stretch { start: @place(first), end: @start + @line.tokens[next - 1].end }
    sentences.push(Sentence { first, next, stretch })
  }

  sentences
}

// The dots in "Rs. 500" and "Dr. Rai" end no sentence.
fn Excerpt.is_stop(self, at: Int) -> Bool {
  @line.is_symbol(at, ".।!?;")
    and @line.number(at + 1)?.is_money is not some(true)
    and not @line.ends_abbreviation(at, @chars)
}

fn Line.ends_abbreviation(self, at: Int, chars: [Char]) -> Bool {
  if not (@is_symbol(at, ".") and @touches(at)) { return false }
  word = @tokens[at - 1].text_in(chars).lower_ascii()
  word is "dr" | "mr" | "mrs" or (word == "no" and @is_numeric(at + 1))
}

// What a date introduces, after a colon or in the later cells of a row, isn't about its year.
fn is_divider(token: Token) -> Bool { token.kind is :symbol(':' | '|') }

// How many characters the search beside a date reads on each side.
const max_distance_beside = 100

// The search beside a date keeps to its paragraph, or to its line if it surely begins an entry.
// Passages don't limit it, since a year that's straight beside a date may be on an entry's line.
fn stretch_beside(date: Mention, side: Side, paragraph: Stretch, text: [Char]) -> Stretch {
  match side {
    :before => {
      near = text[paragraph.start..date.start].last_items(max_distance_beside)
      skipped = if date.may_be_mid_sentence() {
        0
      } else {
        near.find_last_where(c => c == '\n') else 0
      }

      Stretch { start: date.start - near.size + skipped, end: date.start }
    }
    :after => {
      near = text[date.end..paragraph.end].first_items(max_distance_beside)
      size = if date.may_be_mid_sentence() { near.size } else { near.find('\n') else near.size }
      Stretch { start: date.end, end: date.end + size }
    }
  }
}

// The date is in prose, or the line above broke off before it.
fn Mention.may_be_mid_sentence(self) -> Bool { not @is_entry or @may_be_wrapped }

// The excerpt is what's on this `side` of a date.
fn Excerpt.ends_search_beside(self, at: Int, side: Side) -> Bool {
  match side {
    :before => @is_stop(at)
    // In "12 April. 2022", the dot may be a slip for a comma.
    :after if at == 0 and @line.is_symbol(at, ".") => @is_stop(at) and @line.first_prose == 1
    :after => @is_stop(at) or is_divider(@line.tokens[at])
  }
}
