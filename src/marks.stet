// A mark is a counterpart as the command writes it, such as [BS=2081-01-01] or [AD=२०२४-०४-१३], or
// for a range of days, [BS=2080-12-30..2081-01-03].
//
// A mark is known by its shape, so it's still found after its date or the setup has changed. It has
// no spaces, so an editor that wraps lines can't split it. One that's straight after a quote mark,
// or begins a paragraph, is the writer's own text, since the command never puts one there.
import ./calendar { Calendar, Date, Extent }
import ./digits { Digits, digit_value, is_digit, parse_number }

const date_size = 10
const day_mark_size = 15
const range_mark_size = 27

fn mark_for(days: Extent, digits: Digits) -> List<Char> {
  claim ends_in_mark(result) and mark_size(result) == result.size
  claim result[..result.size - 1].all(c => c != ']')
  claim if days.is_in_one_calendar() { days_shown(result) == days }

  var mark: List<Char> = if days.first.calendar == :bs {
    ['[', 'B', 'S', '=']
  } else {
    ['[', 'A', 'D', '=']
  }

  mark.extend(figures_for(days.first, digits))
  if days.last is some(last) {
    mark.extend(['.', '.'])
    mark.extend(figures_for(last, digits))
  }

  mark.push(']')
  mark
}

fn figures_for(date: Date, digits: Digits) -> [Char; date_size] {
  claim has_figures_at(result, 0) and result.all(c => c != ']')
  claim date_shown(result, 0, date.calendar) == date

  [
    digits.write(date.year / 1000),
    digits.write(date.year / 100 % 10),
    digits.write(date.year / 10 % 10),
    digits.write(date.year % 10),
    '-',
    digits.write(date.month / 10),
    digits.write(date.month % 10),
    '-',
    digits.write(date.day / 10),
    digits.write(date.day % 10),
  ]
}

// The days that a person reads in the mark at the end of `text`.
spec fn days_shown(text: [Char]) -> Extent? {
  at = text.size - mark_size(text)
  if at < 0 { return none }
  calendar: Calendar = if text[at + 1] == 'B' { :bs } else { :ad }
  first = try date_shown(text, at + 4, calendar)
  if not ends_in_range_mark(text) { return Extent { first } }
  Extent { first, last: try date_shown(text, at + 16, calendar) }
}

spec fn date_shown(text: [Char], at: Int, calendar: Calendar) -> Date? {
  if not (0 <= at <= text.size - date_size) { return none }
  Date.of(
    calendar,
    two_digits(text[at], text[at + 1]) * 100 + two_digits(text[at + 2], text[at + 3]),
    two_digits(text[at + 5], text[at + 6]),
    two_digits(text[at + 8], text[at + 9]),
  )
}

spec fn two_digits(tens: Char, ones: Char) -> Int {
  if digit_value(tens) is some(high) and digit_value(ones) is some(low) {
    high * 10 + low
  } else {
    -1
  }
}

spec fn ends_in_mark(text: [Char]) -> Bool { ends_in_day_mark(text) or ends_in_range_mark(text) }

spec fn mark_size(text: [Char]) -> Int {
  if ends_in_range_mark(text) { range_mark_size } else { day_mark_size }
}

spec fn ends_in_day_mark(text: [Char]) -> Bool {
  at = text.size - day_mark_size
  has_opening_at(text, at) and has_figures_at(text, at + 4) and text[at + 14] == ']'
}

spec fn ends_in_range_mark(text: [Char]) -> Bool {
  at = text.size - range_mark_size
  has_opening_at(text, at)
    and has_figures_at(text, at + 4)
    and text[at + 14] == '.'
    and text[at + 15] == '.'
    and has_figures_at(text, at + 16)
    and text[at + 26] == ']'
}

spec fn has_opening_at(text: [Char], at: Int) -> Bool {
  0 <= at <= text.size - 4
    and text[at] == '['
    and ((text[at + 1] == 'A' and text[at + 2] == 'D')
      or (text[at + 1] == 'B' and text[at + 2] == 'S'))
    and text[at + 3] == '='
}

spec fn has_figures_at(text: [Char], at: Int) -> Bool {
  0 <= at <= text.size - date_size
    and two_digits(text[at], text[at + 1]) >= 0
    and two_digits(text[at + 2], text[at + 3]) >= 0
    and text[at + 4] == '-'
    and two_digits(text[at + 5], text[at + 6]) >= 0
    and text[at + 7] == '-'
    and two_digits(text[at + 8], text[at + 9]) >= 0
}

// Returns where the mark at the end of `text` begins.
fn final_mark(text: [Char]) -> Int? {
  claim (result is not none) == ends_in_mark(text)
  claim if result is some(start) { start == text.size - mark_size(text) }

  if text.last() != ']' { return none }
  range = text.last_items(range_mark_size)
  if range.size == range_mark_size
      and begins_mark(range)
      and range[14..] is ['.', '.', ..]
      and begins_with_figures(range[16..]) {
    return text.size - range_mark_size
  }

  day = text.last_items(day_mark_size)
  if day.size == day_mark_size and begins_mark(day) { text.size - day_mark_size } else { none }
}

fn begins_mark(text: [Char]) -> Bool {
  text is ['[', 'A', 'D', '=', ..] | ['[', 'B', 'S', '=', ..] and begins_with_figures(text[4..])
}

pub fn begins_with_figures(text: [Char]) -> Bool {
  text is [y1, y2, y3, y4, '-', m1, m2, '-', d1, d2, ..]
    and [y1, y2, y3, y4, m1, m2, d1, d2].all(is_digit)
}

pub fn is_quote(c: Char) -> Bool {
  c is '`' | '"' | '\'' | '‘' | '’' | '‚' | '“' | '”' | '„' | '«' | '»' | '‹' | '›'
}

fn is_blank(c: Char) -> Bool { c.is_space() or c == '\u{feff}' }

spec fn ends_in_blank_line(text: [Char]) -> Bool {
  last = text.last() else return true
  last == '\n' or (is_blank(last) and ends_in_blank_line(text[..text.size - 1]))
}

// A mark that comes after `before` is the writer's.
spec fn is_writers_place(before: [Char]) -> Bool {
  last = before.last() else return true
  is_quote(last)
    or (last == '\u{feff}' and before.size == 1)
    or (last == '\n' and ends_in_blank_line(before[..before.size - 1]))
}

spec fn ends_in_commands_mark(text: [Char]) -> Bool {
  ends_in_mark(text) and not is_writers_place(text[..text.size - mark_size(text)])
}

fn is_last_line_blank(text: [Char]) -> Bool {
  claim result == ends_in_blank_line(text)

  for c in reverse text {
    if c == '\n' { return true }
    if not is_blank(c) { return false }
  }

  true
}

fn has_commands_mark(text: [Char]) -> Bool {
  claim result == ends_in_commands_mark(text)

  start = final_mark(text) else return false
  match text[..start] {
    [] | ['\u{feff}'] => false
    [.., '\n'] => not is_last_line_blank(text[..start - 1])
    [.., last] => not is_quote(last)
  }
}

// The end of `text` closes a mark of the command's. `kept` is `text` without the earlier ones,
// which may have stood inside this one.
spec fn closes_mark(text: [Char], kept: [Char]) -> Bool {
  ends_in_mark(kept) and (ends_in_commands_mark(text) or ends_in_commands_mark(kept))
}

// What the writer wrote: all of `text` but the command's marks, and one space before each.
pub spec fn writing(text: [Char]) -> [Char] {
  last = text.last() else return []
  kept = writing(text[..text.size - 1]) + [last]
  if not closes_mark(text, kept) { return kept }
  start = kept.size - mark_size(kept)
  if start > 0 and kept[start - 1] == ' ' { kept[..start - 1] } else { kept[..start] }
}

// What's shown by each of the command's marks that comes just after the first `position` characters
// of the writing.
pub spec fn marks_at(text: [Char], position: Int) -> [Extent?] {
  last = text.last() else return []
  earlier = marks_at(text[..text.size - 1], position)
  kept = writing(text[..text.size - 1]) + [last]
  if closes_mark(text, kept) and writing(text).size == position {
    earlier + [days_shown(kept)]
  } else {
    earlier
  }
}

pub spec fn is_unmarked(text: [Char]) -> Bool {
  every end in 0..=text.size { not ends_in_commands_mark(text[..end]) }
}

pub fn remove_marks(text: [Char]) -> List<Char> {
  claim result == writing(text) and is_unmarked(result)

  var kept = List<Char>()
  for at, c in text {
    kept.push(c)
    if final_mark(kept) is some(start)
        and (has_commands_mark(text[..=at]) or has_commands_mark(kept)) {
      kept.truncate(if kept.get(start - 1) == ' ' { start - 1 } else { start })
    }
  }

  kept
}

// A mark that's the characters `start..end` of the notes. It has no `days` if it names no date.
pub data Mark { start: Int, end: Int, days: Extent? }

pub fn marks_in(text: [Char]) -> List<Mark> {
  var found = List<Mark>()
  for end in 1..=text.size {
    start = final_mark(text[..end]) else continue
    found.push(Mark { start, end, days: read_days(text[start..end]) })
  }

  found
}

fn read_days(mark: [Char]) -> Extent? {
  calendar: Calendar = if mark[1] == 'B' { :bs } else { :ad }
  first = try read_date(mark[4..], calendar)
  if mark.size == day_mark_size { return Extent { first } }
  Extent { first, last: try read_date(mark[16..], calendar) }
}

fn read_date(figures: [Char], calendar: Calendar) -> Date? {
  (year, month, day) = (figures[..4], figures[5..7], figures[8..10])
  Date.of(calendar, try parse_number(year), try parse_number(month), try parse_number(day))
}

pub data Counterpart { days: Extent, digits: Digits }
  where days.last is none or days.last?.calendar == days.first.calendar

// What `marks_at` should find, once `size` characters have been given their counterparts.
pub spec fn marks_due(counterparts: Map<Int, Counterpart>, size: Size, position: Int) -> [Extent?] {
  if not (0 < position <= size) { return [] }
  if counterparts.get(position - 1) is some(counterpart) { [some(counterpart.days)] } else { [] }
}

// Puts a space and a mark after each character whose position is a key of `counterparts`.
pub fn add_marks(text: [Char], counterparts: Map<Int, Counterpart>) -> List<Char> {
  proved require is_unmarked(text)

  // A mark after one of these could part a writer's mark from what shows that it's theirs.
  require counterparts.all((last, _) => not is_quote(text[last]) and not is_blank(text[last]))

  claim writing(result) == text
  claim every position: Int {
    marks_at(result, position) == marks_due(counterparts, text.size, position)
  }

  var marked = List<Char>()

  // The output as far as its last mark, and how much of the text that has.
  spec var head: [Char] = []
  spec var from = 0
  for at, c in text {
    // Without its marks, the output so far is the text that has been read.
    invariant writing(marked) == text[..at]
    invariant 0 <= from <= at and marked == head + text[from..at]
    invariant if from == 0 {
      head.size == 0
    } else {
      head.last() == ']' and ends_like_date(text[..from])
    }

    prove not ends_in_commands_mark(marked + [c]) by {
      prove text[..from] + text[from..at + 1] == text[..at + 1]
      prove head + text[from..at + 1] == marked + [c]
      if from > 0 {
        later_marks_keep_their_owner(text[..from], head, text[from..at + 1])
      }
    }

    proof character_is_writing(marked, c)
    marked.push(c)
    if counterparts.get(at) is some(counterpart) {
      mark = mark_for(counterpart.days, counterpart.digits)
      proof mark_is_not_writing(marked, mark)
      marked.push(' ')
      marked.extend(mark)
      spec head = marked
      spec from = at + 1
    }
  }

  marked
}

spec fn ends_like_date(text: [Char]) -> Bool {
  text.last() is some(last) and not is_quote(last) and not is_blank(last)
}

// Putting a mark after `text`, to make `marked`, takes no later mark from the writer.
proof fn later_marks_keep_their_owner(text: [Char], marked: [Char], more: [Char]) {
  require ends_like_date(text) and marked.last() == ']' and more.size > 0

  claim if ends_in_commands_mark(marked + more) { ends_in_commands_mark(text + more) }

  if ends_in_mark(marked + more) {
    start = more.size - mark_size(marked + more)
    if start > 0 { later_lines_stay_blank(text, marked, more[..start - 1]) }
  }
}

proof fn later_lines_stay_blank(text: [Char], marked: [Char], more: [Char]) {
  require ends_like_date(text)

  claim if ends_in_blank_line(text + more) { ends_in_blank_line(marked + more) }

  if more.size > 0 { later_lines_stay_blank(text, marked, more[..more.size - 1]) }
}

proof fn character_is_writing(text: [Char], c: Char) {
  require not closes_mark(text + [c], writing(text) + [c])

  claim writing(text + [c]) == writing(text) + [c]
  claim every position: Int { marks_at(text + [c], position) == marks_at(text, position) }
}

proof fn mark_is_not_writing(text: [Char], mark: [Char]) {
  require mark.size == mark_size(mark) and ends_in_mark(mark)
  require mark[..mark.size - 1].all(c => c != ']')

  claim writing(text + [' '] + mark) == writing(text)
  claim every position: Int {
    marks_at(text + [' '] + mark, position)
      == marks_at(text, position)
        + if position == writing(text).size { [days_shown(mark)] } else { [] }
  }

  unclosed_text_is_writing(text, [' '] + mark[..mark.size - 1])
  whole = text + [' '] + mark
  kept = writing(whole[..whole.size - 1]) + [']']
  prove kept == writing(text) + [' '] + mark
  prove ends_in_mark(kept)
}

proof fn unclosed_text_is_writing(text: [Char], more: [Char]) {
  require more.all(c => c != ']')

  claim writing(text + more) == writing(text) + more
  claim every position: Int { marks_at(text + more, position) == marks_at(text, position) }

  if more.size > 0 { unclosed_text_is_writing(text, more[..more.size - 1]) }
}

// Whatever else the notes hold, a bracket that's quoted, or begins them or a paragraph, isn't lost.
// The places are written out, so that a slip in the rule can't change this too.
pub proof fn writers_mark_stays(before: [Char], mark: [Char], after: [Char]) {
  require mark.size == mark_size(mark) and ends_in_mark(mark)
  require before is [] | [.., '`' | '"' | '\'' | '‘' | '’' | '“' | '”'] | [.., '\n', '\n']

  claim begins_with(writing(before + mark + after), writing(before) + mark)

  place = before.last_items(if before.last() == '\n' { 2 } else { 1 })
  unclosed_text_is_writing(before[..before.size - place.size], place)
  prove is_writers_place(before) and is_writers_place(writing(before))
  unclosed_text_is_writing(before, mark[..mark.size - 1])
  prove (before + mark)[..before.size] == before
  prove (writing(before) + mark)[..writing(before).size] == writing(before)
  prove not closes_mark(before + mark, writing(before) + mark)
  prove writing(before + mark) == writing(before) + mark
  closed_writing_stays(before + mark, after)
}

spec fn begins_with(text: [Char], start: [Char]) -> Bool {
  start.size <= text.size and text[..start.size] == start
}

proof fn closed_writing_stays(text: [Char], more: [Char]) {
  require writing(text).last() == ']'

  claim begins_with(writing(text + more), writing(text))

  if more.size > 0 { closed_writing_stays(text, more[..more.size - 1]) }
}
