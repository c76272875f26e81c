// Finds the code that's pasted into notes, and hides it from all that reads them. Hiding moves no
// character and keeps every line break, so positions and line numbers stay those of the notes.
import ./stretches { Stretch, lines_in }

// This stands for each character of code. The command refuses notes that have one of their own.
pub const hidden: Char = '\u{0}'

// What's between the backticks of a span, and where that starts in the notes.
pub data CodeSpan { start: Int, contents: List<Char> }

// It may be a character of code, once that's hidden.
pub spec fn may_be_code(c: Char) -> Bool { c == hidden or c is '`' | '\n' }

pub spec fn covers(stretches: [Stretch], at: Int) -> Bool {
  any stretch in stretches { stretch.start <= at < stretch.end }
}

pub fn hide_blocks(text: [Char]) -> List<Char> { hide(text, blocks_in(text)) }

// The blocks have to be hidden first, since their backticks make no spans. A span keeps its own,
// so only a line of a block begins with hidden code.
pub fn hide_spans(take text: List<Char>) -> (List<Char>, List<CodeSpan>) {
  stretches = spans_in(text)
  spans = stretches.map(inside => CodeSpan {
    start: inside.start,
    contents: text[inside.start..inside.end],
  })

  (hide(text, stretches), spans)
}

fn hide(take text: List<Char>, stretches: [Stretch]) -> List<Char> {
  claim result.size == (old text).size
  claim every at, c in old text {
    result[at] == if c != '\n' and covers(stretches, at) { hidden } else { c }
  }

  for stretch in stretches {
    for at in stretch.start..stretch.end {
      if text[at] != '\n' { text[at] = hidden }
    }
  }

  text
}

// A line of three or more backticks, which may open a block. Only a bare one can close it.
data Fence { line: Stretch, ticks: Int, is_bare: Bool }

pub fn blocks_in(text: [Char]) -> List<Stretch> {
  fences = fences_in(text)
  var blocks = List<Stretch>(), next = 0

  // No longer fence can be closed either, which saves searching the rest of the notes for each.
  var shortest_unclosed = Int.max_value()
  while fences.get(next) is some(opening) {
    next += 1
    if opening.ticks >= shortest_unclosed { continue }
    inner = fences[next..].find_where(
      fence => fence.is_bare and fence.ticks >= opening.ticks
    ) else {
      shortest_unclosed = opening.ticks
      continue
    }

    blocks.push(Stretch { start: opening.line.start, end: fences[next + inner].line.end })
    next += inner + 1
  }

  blocks
}

fn fences_in(text: [Char]) -> List<Fence> {
  start = if text.first() == '\u{feff}' { 1 } else { 0 }
  lines_in(Stretch { start, end: text.size }, text).filter_map(line => Fence.on(line, text))
}

fn Fence.on(line: Stretch, text: [Char]) -> Fence? {
  chars = text[line.start..line.end]
  indent = try chars.find_where(c => c != ' ')
  ticks = leading_ticks(chars[indent..])
  rest = chars[indent + ticks..]
  if ticks < 3 or rest.has('`') { return none }
  Fence { line, ticks, is_bare: rest.all(c => c is ' ' | '\r') }
}

pub fn spans_in(text: [Char]) -> List<Stretch> {
  var spans = List<Stretch>(), at = 0
  while text[at..].find('`') is some(distance) {
    start = at + distance
    ticks = leading_ticks(text[start..])
    at = start + ticks
    if end_of_span(text, at, ticks) is some(end) {
      spans.push(Stretch { start: at, end: end - ticks })
      at = end
    }
  }

  spans
}

// Returns the end of the line's next run of just `ticks` backticks.
fn end_of_span(text: [Char], from: Int, ticks: Int) -> Int? {
  var at = from
  while text.get(at) is some(c) and c != '\n' {
    run = leading_ticks(text[at..])
    if run == ticks { return at + run }
    at += max(run, 1)
  }

  none
}

fn leading_ticks(chars: [Char]) -> Int { chars.find_where(c => c != '`') else chars.size }
