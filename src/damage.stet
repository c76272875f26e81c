// Finds the marks that someone has edited out of shape, in text whose whole marks have been
// removed. One of those is now the writer's text, so it stays, and its date mustn't get another.
import ./calendar { Extent }
import ./digits { is_digit }
import ./gaps { Link }
import ./garbled
import ./marks
import ./mentions { Mention }
import ./names { Names, is_word_char }
import ./verdicts { Flag, Verdict }

// Returns a flag if the date `found[at]` has a damaged mark or a garbled counterpart in place of
// `due`, or is what's left of a mark.
pub fn flag_for(text: [Char], found: [Mention], at: Int, due: Extent, names: Names) -> Flag? {
  mention = found[at]
  if is_in_mark(text, mention.start) { return :in_damaged_mark }

  // A weekday or a remark may have been typed in between, or the mark wrapped to the next line.
  next_date = found[at + 1..].first_where(other => other.needs_counterpart())?.start else text.size
  var line_has_ended = false
  for place in mention.end..next_date {
    if text[place] is '[' | 'A' | 'B' and starts_like_mark(text[place..]) { return :damaged_mark }
    if line_has_ended and not (text[place].is_space() or text[place] == '\\') { break }
    if text[place] == '\n' { line_has_ended = true }
  }

  if garbled.is_beside(text, found, at, due, names) { :garbled(due) } else { none }
}

// Returns a flag if the date's partner is only part of what's beside it: a day of a range's mark,
// or the १ गते of "(सावोण १ गते)".
pub fn flag_in_pair(
  text: [Char],
  found: [Mention],
  at: Int,
  alone: Verdict,
  link: Link,
  names: Names,
) -> Flag? {
  if found[at].last_day is none and has_range_mark(text, found, at) { return :damaged_mark }
  :paired(_, due) = alone else return none
  next = try found.get(at + 1)

  // The word in "(नेपाली ३ गते)" names the calendar.
  if link == :declared and text[found[at].end..next.start].any(is_word_char) { return none }
  if next.is_short and garbled.is_in_bracket(text[found[at].end..], due, names) {
    :garbled(due)
  } else {
    none
  }
}

// The next date on the line is a day in what's left of a range's mark.
pub fn has_range_mark(text: [Char], found: [Mention], at: Int) -> Bool {
  next = found.get(at + 1) else return false
  rest = text[found[at].end..]
  start = next.start - found[at].end
  goes_on = text[next.end..] is ['.', second, ..] and (second == '.' or is_digit(second))
  next.line == found[at].line
    and ((goes_on and follows_opening(rest, start)) or follows_first_day(rest, start))
}

// A mark's opening is "[BS=", and this leaves room for stray spaces.
const max_opening = 8

fn is_in_mark(text: [Char], start: Int) -> Bool {
  follows_opening(text, start) or follows_first_day(text, start)
}

// A range's first day and dots are "2080-12-30..", and this too leaves room for spaces.
const max_first_day = 16

fn follows_first_day(text: [Char], start: Int) -> Bool {
  before = text[..start].last_items(max_first_day)
  other = before.find_last_where(c => not is_digit(c) and c is not '-' | '.' | ' ') else -1
  first_day = before[other + 1..]
  first_day.has('.') and follows_opening(text, start - first_day.size)
}

fn follows_opening(text: [Char], start: Int) -> Bool {
  for place in reverse max(start - max_opening, 0)..start {
    if text[place] is ']' | '\n' { break }
    if starts_like_mark(text[place..]) { return true }
  }

  false
}

fn starts_like_mark(text: [Char]) -> Bool { has_whole_opening(text) or has_short_opening(text) }

fn has_whole_opening(text: [Char]) -> Bool {
  if text.first() != '[' { return false }
  sign = text.first_items(max_opening).find('=') else return false
  Text.from_chars(text[1..sign]).replace(" ", "").upper_ascii() is "AD" | "BS"
}

// If the opening has lost a character, it takes all the rest to tell it from the likes of "[D=24]".
fn has_short_opening(text: [Char]) -> Bool {
  text.size > 13
    and marks.begins_with_figures(text[3..])
    and text[13..] is [']', ..] | ['.', '.', ..]
    and Text.from_chars(text[..3]) is "AD=" | "[D=" | "[A=" | "[AD" | "BS=" | "[S=" | "[B=" | "[BS"
}
