import ./sample { team }

fn mention_of(shapes: [Shape]) -> Mention {
  Mention {
    line: 1,
    start: 0,
    end: 1,
    role: :day,
    shapes,
    weekday: none,
    digits: :western,
    is_entry: true,
  }
}

// `within` estimates which years to try. A year that it missed would make a date seem unambiguous.
test "a reading is found on its own day, in any year" {
  months = team().months
  (month, day) = each((1, 1), (2, 29), (12, 30), (12, 32))
  shape = Shape { calendar: each(Calendar.all), year: :omitted, month, day }
  for year in 1800..=2299 {
    reading = Reading.of(Date { calendar: shape.calendar, year, month, day }, months)
    span = DaySpan { first: reading.day, last: reading.day }
    expect within(span, mention_of([shape]), months) == [reading]
  }
}

type Shapes = List<Shape> where it.size <= 4

test "the readings in a span are those found by trying every year" (
  shapes: Shapes,
  start: i16,
  length: u16,
) {
  months = team().months
  first = months.first_day() + start
  span = DaySpan { first, last: first + length }
  var expected = List<Reading>()
  for shape in shapes {
    for year in 1800..=2299 {
      if shape.year is :full(written) and written != year { continue }
      if shape.year is :short(written) and written != year % 100 { continue }
      date = Date { calendar: shape.calendar, year, month: shape.month, day: shape.day }
      reading = Reading.of(date, months)
      if span.first <= reading.day <= span.last { expected.push(reading) }
    }
  }

  expect within(span, mention_of(shapes), months) == expected
  expect Set.of(with_rivals(expected, mention_of(shapes), months)).has_all(Set.of(expected))
}
