// Finds the marks that someone has edited out of shape, in text whose whole marks have been
// removed. One of those is now the writer's text, so it stays, and its date mustn't get another.
import ./calendar { Extent }
import ./digits { is_digit }
import ./garbled
import ./mentions { Mention }
import ./names { Names }
import ./verdicts { Flag }

// Returns a flag if the date `found[at]` has a damaged mark or a garbled counterpart in place of
// `due`, or is what's left of a mark.
pub fn flag_for(text: [Char], found: [Mention], at: Int, due: Extent, names: Names) -> Flag? {
  mention = found[at]
  if is_in_mark(text, mention.start) { return :in_damaged_mark }

  // A weekday or a remark may have been typed in between, or the mark wrapped to the next line.
  next_date = found[at + 1..].first_where(other => other.needs_counterpart())?.start else text.size
  var line_has_ended = false
  for place in mention.end..next_date {
    if text[place] is '[' | 'A' | 'B' and starts_like_mark(text[place..]) { return :damaged_mark }
    if line_has_ended and not (text[place].is_space() or text[place] == '\\') { break }
    if text[place] == '\n' { line_has_ended = true }
  }

  if garbled.is_beside(text, found, at, due.first, names) { :garbled(due) } else { none }
}

// A mark's opening is "[BS=", and this leaves room for stray spaces.
const max_opening = 8

fn is_in_mark(text: [Char], start: Int) -> Bool {
  for place in reverse max(start - max_opening, 0)..start {
    if text[place] is ']' | '\n' { break }
    if starts_like_mark(text[place..]) { return true }
  }

  false
}

fn starts_like_mark(text: [Char]) -> Bool { has_whole_opening(text) or has_short_opening(text) }

fn has_whole_opening(text: [Char]) -> Bool {
  if text.first() != '[' { return false }
  sign = text.first_items(max_opening).find('=') else return false
  Text.from_chars(text[1..sign]).replace(" ", "").upper_ascii() is "AD" | "BS"
}

// If the opening has lost a character, it takes all the rest to tell it from the likes of "[D=24]".
fn has_short_opening(text: [Char]) -> Bool {
  text is [_, _, _, y1, y2, y3, y4, '-', m1, m2, '-', d1, d2, ']', ..]
    and [y1, y2, y3, y4, m1, m2, d1, d2].all(is_digit)
    and Text.from_chars(text[..3]) is "AD=" | "[D=" | "[A=" | "[AD" | "BS=" | "[S=" | "[B=" | "[BS"
}
