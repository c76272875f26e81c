// A mark is a counterpart as the command writes it, such as [BS=2081-01-01] or [AD=२०२४-०४-१३].
//
// A mark is known by its shape alone, so it's still found after its date or the setup has changed.
// It has no spaces, so an editor that wraps lines can't split it.
import ./calendar { Date }
import ./digits { Digits, digit_value, is_digit }

const mark_size = 15

type Mark = [Char; mark_size]

fn mark_for(date: Date, digits: Digits) -> Mark {
  claim ends_in_mark(result) and result[..mark_size - 1].all(c => c != ']')
  claim shows(result, date)

  [
    '[',
    if date.calendar == :bs { 'B' } else { 'A' },
    if date.calendar == :bs { 'S' } else { 'D' },
    '=',
    digits.write(date.year / 1000),
    digits.write(date.year / 100 % 10),
    digits.write(date.year / 10 % 10),
    digits.write(date.year % 10),
    '-',
    digits.write(date.month / 10),
    digits.write(date.month % 10),
    '-',
    digits.write(date.day / 10),
    digits.write(date.day % 10),
    ']',
  ]
}

// A person who reads `mark` sees `date`.
spec fn shows(mark: Mark, date: Date) -> Bool {
  (mark[1] == 'B') == (date.calendar == :bs)
    and two_digits(mark[4], mark[5]) * 100 + two_digits(mark[6], mark[7]) == date.year
    and two_digits(mark[9], mark[10]) == date.month
    and two_digits(mark[12], mark[13]) == date.day
}

spec fn two_digits(tens: Char, ones: Char) -> Int {
  if digit_value(tens) is some(high) and digit_value(ones) is some(low) {
    high * 10 + low
  } else {
    -1
  }
}

spec fn ends_in_mark(text: [Char]) -> Bool {
  at = text.size - mark_size
  at >= 0
    and text[at] == '['
    and ((text[at + 1] == 'A' and text[at + 2] == 'D')
      or (text[at + 1] == 'B' and text[at + 2] == 'S'))
    and text[at + 3] == '='
    and two_digits(text[at + 4], text[at + 5]) >= 0
    and two_digits(text[at + 6], text[at + 7]) >= 0
    and text[at + 8] == '-'
    and two_digits(text[at + 9], text[at + 10]) >= 0
    and text[at + 11] == '-'
    and two_digits(text[at + 12], text[at + 13]) >= 0
    and text[at + 14] == ']'
}

fn has_mark_at_end(text: [Char]) -> Bool {
  claim result == ends_in_mark(text)

  text.last_items(mark_size) is ['[', a, b, '=', y1, y2, y3, y4, '-', m1, m2, '-', d1, d2, ']']
    and (a, b) is ('A', 'D') | ('B', 'S')
    and [y1, y2, y3, y4, m1, m2, d1, d2].all(is_digit)
}

// What the writer wrote: all of `text` but its marks, and one space before each.
pub spec fn writing(text: [Char]) -> [Char] {
  last = text.last() else return []
  kept = writing(text[..text.size - 1]) + [last]
  if not ends_in_mark(kept) { return kept }
  start = kept.size - mark_size
  if start > 0 and kept[start - 1] == ' ' { kept[..start - 1] } else { kept[..start] }
}

pub spec fn is_unmarked(text: [Char]) -> Bool {
  every end in 0..=text.size { not ends_in_mark(text[..end]) }
}

pub fn remove_marks(text: [Char]) -> List<Char> {
  claim result == writing(text) and is_unmarked(result)

  var kept = List<Char>()
  for c in text {
    kept.push(c)
    if has_mark_at_end(kept) {
      start = kept.size - mark_size
      kept.truncate(if kept.get(start - 1) == ' ' { start - 1 } else { start })
    }
  }

  kept
}

pub data Counterpart { date: Date, digits: Digits }

// Puts a space and a mark after each character whose position is a key of `counterparts`.
pub fn add_marks(text: [Char], counterparts: Map<Int, Counterpart>) -> List<Char> {
  proved require is_unmarked(text)

  claim writing(result) == text

  var marked = List<Char>()
  for at, c in text {
    // Without its marks, the output so far is the text that has been read.
    invariant writing(marked) == text[..at]

    marked.push(c)
    if counterparts.get(at) is some(counterpart) {
      mark = mark_for(counterpart.date, counterpart.digits)
      proof mark_is_not_writing(marked, mark)
      marked.push(' ')
      marked.extend(mark)
    }
  }

  marked
}

proof fn mark_is_not_writing(text: [Char], mark: [Char]) {
  require mark.size == mark_size and ends_in_mark(mark)
  require mark[..mark_size - 1].all(c => c != ']')

  claim writing(text + [' '] + mark) == writing(text)

  unclosed_text_is_writing(text, [' '] + mark[..mark_size - 1])
}

proof fn unclosed_text_is_writing(text: [Char], more: [Char]) {
  require more.all(c => c != ']')

  claim writing(text + more) == writing(text) + more

  if more.size > 0 { unclosed_text_is_writing(text, more[..more.size - 1]) }
}
