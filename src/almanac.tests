// The tests' own calendar, which writes dates and their brackets. It shares no code with the
// program, so that one slip can't change both.
import time

// This is a copy of the sample's table.
const month_lengths = [
  [31, 31, 31, 32, 31, 31, 30, 29, 30, 29, 30, 30],
  [31, 31, 32, 31, 31, 31, 30, 29, 30, 29, 30, 30],
  [31, 32, 31, 32, 31, 30, 30, 30, 29, 29, 30, 30],
  [31, 32, 31, 32, 31, 30, 30, 30, 29, 30, 29, 31],
  [31, 31, 32, 31, 31, 31, 30, 29, 30, 29, 30, 30],
  [31, 31, 32, 31, 31, 31, 30, 29, 30, 29, 30, 30],
]

pub const days_in_table = 2191
const april_14_2021 = 18_731
const nepali_months = "बैशाख Jeth असार Saun भदौ Asoj कात्तिक Mangsir पुस Magh फागुन Chait"

pub type DayOfMonth = Int where 1 <= it <= 32

// Returns the year, month and day that come `offset` days into the table.
pub fn date_parts(offset: Int, is_nepali: Bool) -> (Int, Int, Int) {
  if not is_nepali {
    date = time.Date.from_day_number(april_14_2021 + offset)
    return (date.year, date.month, date.day)
  }

  var left = offset
  for year, lengths in month_lengths {
    for month, length in lengths {
      if left < length { return (2078 + year, month + 1, left + 1) }
      left -= length
    }
  }

  panic("the day is beyond the table")
}

pub type DateForm = day_first | month_first | year_first | figures
pub data Style { is_nepali: Bool, is_devanagari: Bool, layout: DateForm }

pub fn Style.in_digits(self, text: Str) -> Text {
  devanagari = "०१२३४५६७८९".char_list()
  Text.from_chars(text.char_list().map(c => {
    if @is_devanagari and c.to_digit(10) is some(digit) { devanagari[digit] } else { c }
  }))
}

pub fn month_name(month: Int, is_nepali: Bool) -> Text {
  if is_nepali { nepali_months.words().list()[month - 1] } else { time.month_names[month - 1] }
}

pub fn Style.date(self, offset: Int) -> Text {
  (year, month, day) = date_parts(offset, @is_nepali)
  name = month_name(month, @is_nepali)
  @in_digits(match @layout {
    :day_first => "{day} {name} {year}"
    :month_first => "{name} {day}, {year}"
    :year_first => "{year} साल {name} {day} गते"
    :figures => "{year}/{month}/{day}"
  })
}

// The range from the day at `offset` to the day `last` of its month.
pub fn Style.range(self, offset: Int, last: Int) -> Text {
  (year, month, day) = date_parts(offset, @is_nepali)
  name = month_name(month, @is_nepali)
  @in_digits(match @layout {
    :day_first | :figures => "{day}-{last} {name} {year}"
    :month_first => "{name} {day} to {last}, {year}"
    :year_first => "{year} साल {name} {day} गतेदेखि {last} गतेसम्म"
  })
}

pub fn Style.mark(self, offset: Int) -> Text {
  (year, month, day) = date_parts(offset, not @is_nepali)
  era = if @is_nepali { "AD" } else { "BS" }
  @in_digits(" [{era}={year}-{month.zero_pad(2)}-{day.zero_pad(2)}]")
}

pub table Joiner | opening: Str     | closing: Str {
  bracket        | " ("             | ")"
  wrapped        | "\n["            | "]"
  slash          | " / "            | ""
  equals         | " = "            | ""
  that_is        | ", i.e. "        | ""
  tadanusar      | " तदनुसार "       | ""
  label          | " 10:30 (date: " | ")"
}
