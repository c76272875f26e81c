// Places in the notes, and the lines that they're on. A line leaves out the '\n' that ends it.

// The characters `start..end` of the notes.
pub data Stretch { start: Int, end: Int }

// Goes through the lines in `start..end`. Several passes read every line, so it makes no list.
pub type Lines { text: [Char], pub readonly start: Int, pub readonly end: Int }

pub fn lines_of(text: [Char]) -> Lines { Lines { text, start: 0, end: text.size } }

// The first and last lines are cut off at the ends of `stretch`.
pub fn lines_in(stretch: Stretch, text: [Char]) -> Lines {
  Lines { text, start: stretch.start, end: stretch.end }
}

pub Lines is Iterator {
  fn next(edit self) -> Stretch? {
    claim @end == old @end
    claim if result is some(line) {
      line.start == old @start and line.start <= line.end <= @end and @start == line.end + 1
    } else {
      @start == old @start
    }

    if @start >= @end { return none }
    line = Stretch { start: @start, end: end_of_line(@start, @text[..@end]) }
    @start = line.end + 1
    line
  }
}

pub fn line_around(place: Int, text: [Char]) -> Stretch {
  Stretch {
    start: (text[..place].find_last_where(c => c == '\n') else -1) + 1,
    end: end_of_line(place, text),
  }
}

// Counts from 1. `lines` is all those of the notes.
pub fn line_number(place: Int, lines: [Stretch]) -> Int {
  lines.partition_point(line => line.start <= place)
}

fn end_of_line(place: Int, text: [Char]) -> Int {
  place + (text[place..].find('\n') else text.size - place)
}

test "lines are parted at each line break, and one at the end begins no other" {
  text = each("ab\n\nc", "ab\n\nc\n").char_list()
  expect lines_of(text).map(line => (line.start, line.end)) == [(0, 2), (3, 3), (4, 5)]
  expect lines_in(Stretch { start: 1, end: 3 }, text).list() == [Stretch { start: 1, end: 2 }]
  expect [0, 2, 3, 4].map(place => line_number(place, lines_of(text).list())) == [1, 1, 2, 3]
  expect line_around(each(4, 5), text) == Stretch { start: 4, end: 5 }
}
