// Ranges of days, and days with a slash, which may not be one.
import ./almanac { DayOfMonth, Style, date_parts, days_in_table }
import ./checks { expect_flags, expect_settled, paired }
import ./pairing { Notice, Paired, pair }
import ./sample { team }

test "a range has one counterpart, which replaces either form" {
  (date, stale, due) = each(
    ("12 to 15 April 2024", "2081-01-03", " [BS=2080-12-30..2081-01-03]"),
    ("12–16 April 2024", "2080-12-30..2081-01-03", " [BS=2080-12-30..2081-01-04]"),
    ("15 April 2024", "2080-12-30..2081-01-03", " [BS=2081-01-03]"),
    ("15-12 April 2024", "2080-12-30..2081-01-03", ""),
  )
  expect paired("We walked {date} [BS={stale}].") == "We walked {date}{due}."
}

test "a range gets a bracket with just its first and last days, or else a flag" (
  day: u16,
  style: Style,
  last: DayOfMonth,
) {
  offset = Int(day) % days_in_table
  (year, month, first) = date_parts(offset, style.is_nepali)
  end = offset + last - first
  range = style.range(offset, last)
  result = pair(range, team())
  if offset < end < days_in_table and date_parts(end, style.is_nepali) == (year, month, Int(last)) {
    mark = style.mark(offset).replace("]", "..") + style.mark(end)[5..]
    expect result == Paired { text: range + mark, notices: [] }
  } else {
    expect result.text == range and result.notices.size == 1
  }
}

test "two days with a slash before a month's name are flagged wherever they stand" {
  days = each("12/13 October", "14/15 October", "11/12 Oct.", "९/१० कात्तिक")
  line = each("## ", "## Jumla ", "", "- ", "Away ", "Away Fri ") + days + each("", ": rain")
  notes = "## 11 October 2024 [BS=2081-06-25]\n{line}\n"
    + "## 14 October 2024 [BS=2081-06-28]\n## 15/10 [BS=2081-06-29]\n"
  expect pair(notes, team())
    == Paired { text: notes, notices: [Notice { line: 2, quote: days, flag: :unclear(:range) }] }
}

test "a day after the month's name is flagged along with the slashed ones" {
  notes =
    "## 11 October 2024 [BS=2081-06-25]\n## " + each("12/10 असोज २६ गते", "12/13 October 3 goats")
  expect_flags(notes, ["a range of days; write each date in full"])
}

expect paired("## 12/13 [BS=2081-08-28] October 2024") == "## 12/13 October 2024"

test "figures are still a date if no month's name is straight after two days" {
  line = each("15/4@: April rains", "15/4@ may be wet", "15/4/2024@ April rains", "15।4@ बैशाख")
  expect_settled("14 April 2024 [BS=2081-01-02]\n" + line.replace("@", " [BS=2081-01-03]"))
}
