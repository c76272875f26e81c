// A mark is a counterpart as the command writes it, such as [BS=2081-01-01] or [AD=२०२४-०४-१३].
//
// A mark is known by its shape alone, so it's still found after its date or the setup has changed.
// It has no spaces, so an editor that wraps lines can't split it.
import ./calendar { Date }
import ./digits { Digits, digit_value, is_digit }

const mark_size = 15

type Mark = [Char; mark_size]

fn mark_for(date: Date, digits: Digits) -> Mark {
  claim ends_in_mark(result) and result[..mark_size - 1].all(c => c != ']')
  claim date_shown(result) == date

  [
    '[',
    if date.calendar == :bs { 'B' } else { 'A' },
    if date.calendar == :bs { 'S' } else { 'D' },
    '=',
    digits.write(date.year / 1000),
    digits.write(date.year / 100 % 10),
    digits.write(date.year / 10 % 10),
    digits.write(date.year % 10),
    '-',
    digits.write(date.month / 10),
    digits.write(date.month % 10),
    '-',
    digits.write(date.day / 10),
    digits.write(date.day % 10),
    ']',
  ]
}

// The date that a person reads in the mark at the end of `text`.
spec fn date_shown(text: [Char]) -> Date? {
  at = text.size - mark_size
  if at < 0 { return none }
  Date.of(
    if text[at + 1] == 'B' { :bs } else { :ad },
    two_digits(text[at + 4], text[at + 5]) * 100 + two_digits(text[at + 6], text[at + 7]),
    two_digits(text[at + 9], text[at + 10]),
    two_digits(text[at + 12], text[at + 13]),
  )
}

spec fn two_digits(tens: Char, ones: Char) -> Int {
  if digit_value(tens) is some(high) and digit_value(ones) is some(low) {
    high * 10 + low
  } else {
    -1
  }
}

spec fn ends_in_mark(text: [Char]) -> Bool {
  at = text.size - mark_size
  at >= 0
    and text[at] == '['
    and ((text[at + 1] == 'A' and text[at + 2] == 'D')
      or (text[at + 1] == 'B' and text[at + 2] == 'S'))
    and text[at + 3] == '='
    and two_digits(text[at + 4], text[at + 5]) >= 0
    and two_digits(text[at + 6], text[at + 7]) >= 0
    and text[at + 8] == '-'
    and two_digits(text[at + 9], text[at + 10]) >= 0
    and text[at + 11] == '-'
    and two_digits(text[at + 12], text[at + 13]) >= 0
    and text[at + 14] == ']'
}

fn has_mark_at_end(text: [Char]) -> Bool {
  claim result == ends_in_mark(text)

  text.last_items(mark_size) is ['[', a, b, '=', y1, y2, y3, y4, '-', m1, m2, '-', d1, d2, ']']
    and (a, b) is ('A', 'D') | ('B', 'S')
    and [y1, y2, y3, y4, m1, m2, d1, d2].all(is_digit)
}

// What the writer wrote: all of `text` but its marks, and one space before each.
pub spec fn writing(text: [Char]) -> [Char] {
  last = text.last() else return []
  kept = writing(text[..text.size - 1]) + [last]
  if not ends_in_mark(kept) { return kept }
  start = kept.size - mark_size
  if start > 0 and kept[start - 1] == ' ' { kept[..start - 1] } else { kept[..start] }
}

// What's shown by each mark that comes just after the first `position` characters of the writing.
pub spec fn marks_at(text: [Char], position: Int) -> [Date?] {
  last = text.last() else return []
  earlier = marks_at(text[..text.size - 1], position)
  kept = writing(text[..text.size - 1]) + [last]
  if ends_in_mark(kept) and writing(text).size == position {
    earlier + [date_shown(kept)]
  } else {
    earlier
  }
}

pub spec fn is_unmarked(text: [Char]) -> Bool {
  every end in 0..=text.size { not ends_in_mark(text[..end]) }
}

pub fn remove_marks(text: [Char]) -> List<Char> {
  claim result == writing(text) and is_unmarked(result)

  var kept = List<Char>()
  for c in text {
    kept.push(c)
    if has_mark_at_end(kept) {
      start = kept.size - mark_size
      kept.truncate(if kept.get(start - 1) == ' ' { start - 1 } else { start })
    }
  }

  kept
}

pub data Counterpart { date: Date, digits: Digits }

// What `marks_at` should find, once `size` characters have been given their counterparts.
pub spec fn marks_due(counterparts: Map<Int, Counterpart>, size: Size, position: Int) -> [Date?] {
  if not (0 < position <= size) { return [] }
  if counterparts.get(position - 1) is some(counterpart) { [some(counterpart.date)] } else { [] }
}

// Puts a space and a mark after each character whose position is a key of `counterparts`.
pub fn add_marks(text: [Char], counterparts: Map<Int, Counterpart>) -> List<Char> {
  proved require is_unmarked(text)

  claim writing(result) == text
  claim every position: Int {
    marks_at(result, position) == marks_due(counterparts, text.size, position)
  }

  var marked = List<Char>()
  for at, c in text {
    // Without its marks, the output so far is the text that has been read.
    invariant writing(marked) == text[..at]

    proof character_is_writing(marked, c)
    marked.push(c)
    if counterparts.get(at) is some(counterpart) {
      mark = mark_for(counterpart.date, counterpart.digits)
      proof mark_is_not_writing(marked, mark)
      marked.push(' ')
      marked.extend(mark)
    }
  }

  marked
}

proof fn character_is_writing(text: [Char], c: Char) {
  require not ends_in_mark(writing(text) + [c])

  claim writing(text + [c]) == writing(text) + [c]
  claim every position: Int { marks_at(text + [c], position) == marks_at(text, position) }
}

proof fn mark_is_not_writing(text: [Char], mark: [Char]) {
  require mark.size == mark_size and ends_in_mark(mark)
  require mark[..mark_size - 1].all(c => c != ']')

  claim writing(text + [' '] + mark) == writing(text)
  claim every position: Int {
    marks_at(text + [' '] + mark, position)
      == marks_at(text, position)
        + if position == writing(text).size { [date_shown(mark)] } else { [] }
  }

  unclosed_text_is_writing(text, [' '] + mark[..mark_size - 1])
  whole = text + [' '] + mark
  kept = writing(whole[..whole.size - 1]) + [']']
  prove kept == writing(text) + [' '] + mark
  prove ends_in_mark(kept)
}

proof fn unclosed_text_is_writing(text: [Char], more: [Char]) {
  require more.all(c => c != ']')

  claim writing(text + more) == writing(text) + more
  claim every position: Int { marks_at(text + more, position) == marks_at(text, position) }

  if more.size > 0 { unclosed_text_is_writing(text, more[..more.size - 1]) }
}
