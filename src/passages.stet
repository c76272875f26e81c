// Finds the lines that a sentence, or a writer's pair, may run across.
part of mentions

// A paragraph ends at a blank line or a block, on either side of a heading or a table's row, and
// before a list item. Each line is in just one.
fn paragraphs_in(text: [Char]) -> List<Stretch> {
  var paragraphs = List<Stretch>(), may_wrap = false
  for stretch in lines_of(text) {
    line = without_quoting(text[stretch.start..stretch.end])
    if may_wrap and not begins_paragraph(line) {
      paragraphs[paragraphs.size - 1].end = stretch.end
    } else {
      paragraphs.push(stretch)
    }

    may_wrap = is_list_item(line) or not begins_paragraph(line)
  }

  paragraphs
}

// Parts a paragraph before each line that begins with a date, unless a sentence may run into it.
fn passages_in(paragraph: Stretch, text: [Char], found: [Mention]) -> List<Stretch> {
  var passages = List<Stretch>(), is_under_date = false
  for line in lines_in(paragraph, text) {
    entry: read Mention? = mentions_in(line, found).first_where(date => date.is_entry)
    is_new = entry is some(date) and (is_under_date or not is_before_word_or_stop(date, text))
    if is_new or passages.is_empty() {
      passages.push(line)
    } else {
      passages[passages.size - 1].end = line.end
    }

    is_under_date = entry is not none
  }

  passages
}

fn is_before_word_or_stop(date: Mention, text: [Char]) -> Bool {
  next =
    text[date.end..].first_where(c => c == '\n' or not (c.is_space() or c is '*' | '_')) else '\n'

  // The dot of "12 Apr." may be the full stop too.
  is_word_char(next) or next is '.' | '।' | '`' or (next == '\n' and text[date.end - 1] == '.')
}

fn mentions_in(stretch: Stretch, found: [Mention]) -> [Mention] {
  found[count_before(stretch.start, found)..count_before(stretch.end, found)]
}

fn count_before(place: Int, found: [Mention]) -> Int {
  found.partition_point(date => date.start < place)
}

// Each of two lines is a heading or a list item. An indented one above may be the rest of an item.
pub fn are_two_items(above: [Char], below: [Char]) -> Bool {
  begins_item(below) and (begins_item(above) or above is [' ' | '\t', ..])
}

fn begins_item(chars: [Char]) -> Bool {
  line = without_quoting(chars)
  line.first() == '#' or is_list_item(line)
}

// Skips the indent, and the > of a quotation.
fn without_quoting(line: [Char]) -> [Char] {
  var rest = without_indent(line)
  while rest.first() == '>' { rest = without_indent(rest[1..]) }
  rest
}
