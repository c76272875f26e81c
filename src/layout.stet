// Tells from the lines above a date whether it surely begins an entry, or may only be spoken of.
part of mentions

pub type Footing =
  | firm
  | aside        // It's in a day's section, or the line above broke off at a word such as "on".
  | under_prose  // A sentence may have wrapped, or the writer leaves no lines blank.
  | in_list      // It's a later item of a list that began directly under prose.

pub fn Mention.is_aside(self) -> Bool { @footing == :aside and not @is_in_heading }

// What the lines so far mean for the next one.
type Layout { heading_names_day: Bool = false, next: Footing = :firm }

// Returns the footing of the dates `found` on a line, and moves past it.
fn Layout.pass_line(edit self, chars: [Char], found: [Mention]) -> Footing {
  line = without_indent(chars)
  is_heading = line.first() == '#'
  footing: Footing = if found.first()?.may_be_wrapped is some(true) {
    :aside
  } else if is_heading {
    :firm
  } else if @heading_names_day {
    :aside
  } else if @next == :in_list and not is_list_item(line) {
    :firm
  } else {
    @next
  }

  if is_heading {
    @heading_names_day = found.any(mention => mention.needs_counterpart())
  }

  @next = if is_heading or line.is_empty() {
    :firm
  } else if not found.any(mention => mention.is_entry) {
    :under_prose
  } else if footing != :firm and is_list_item(line) {
    :in_list
  } else {
    :firm
  }

  footing
}

fn set_footing(edit found: [Mention], footing: Footing) {
  claim every at, mention in found { mention.end == (old found)[at].end }

  for edit mention in found { mention.footing = footing }
}

fn without_indent(line: [Char]) -> [Char] {
  line[line.find_where(c => not c.is_space() and c != '\u{feff}') else line.size..]
}

fn is_list_item(line: [Char]) -> Bool {
  if line is ['-' | '*' | '+' | '•', ' ', ..] { return true }

  // Four digits are a year that ends a wrapped sentence.
  line.find_where(c => not is_digit(c)) is some(end)
    and end != 4
    and line[end..] is ['.' | ')', ' ', ..]
}

// Skips the indent, and the > of a quotation.
fn without_quoting(line: [Char]) -> [Char] {
  var rest = without_indent(line)
  while rest.first() == '>' { rest = without_indent(rest[1..]) }
  rest
}

// Each of two lines is a heading or a list item. An indented one above may be the rest of an item.
pub fn are_two_items(above: [Char], below: [Char]) -> Bool {
  begins_item(below) and (begins_item(above) or above is [' ' | '\t', ..])
}

fn begins_item(chars: [Char]) -> Bool {
  line = without_quoting(chars)
  line.first() == '#' or is_list_item(line)
}

const words_before_dates: List<Text> = [
  "on", "of", "by", "to", "from", "for", "since", "until", "till", "before", "after", "the", "and",
  "is", "was", "due", "dated",
]

// The last of these whole lines ends in a word that a date may follow.
fn breaks_off(lines: [Char]) -> Bool {
  last = lines.find_last_where(c => not c.is_space()) else return false
  if lines[last..].count(c => c == '\n') > 1 { return false }
  first = (lines[..last].find_last_where(c => c.is_space()) else -1) + 1
  words_before_dates.has(Text.from_chars(lines[first..=last]).lower_ascii())
}
