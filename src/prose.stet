// Sets aside the two things in a line that are never read as dates or as words: its spans of code,
// which are hidden, and the marks that the writer typed, which are emptied. What they held is kept
// for quoted.stet, since either may be a date's counterpart. No character moves.
import ./code { CodeSpan, hidden, may_be_code }
import ./marks { Mark }

pub data Prose { text: List<Char>, spans: List<CodeSpan>, own_marks: List<Mark> }

// The command's marks have to be removed first, and the blocks hidden.
pub fn Prose.of(take text: List<Char>) -> Prose {
  own_marks = marks.marks_in(text)
  (without_spans, spans) = code.hide_spans(text)
  var prose = Prose { text: without_spans, spans, own_marks }
  empty_marks(edit prose.text, prose.own_marks)
  prose
}

fn empty_marks(edit text: [Char], own_marks: [Mark]) {
  claim every at, c in old text {
    if may_be_code(c) { text[at] == c }
  }

  for mark in own_marks {
    for at in mark.start + 1..mark.end - 1 {
      if text[at] != hidden and text[at] is not '`' | '\n' { text[at] = ' ' }
    }
  }
}
