import time
import ./calendar { Date, weekday_of }
import ./sample { team }

fn verdicts_on(notes: Str, more_setup: Str = "") -> List<Verdict> {
  known = team(more_setup)
  text = notes.char_list()
  found = mentions.find(text, known)
  judge_all(found, gaps.links(text, found, known.names), known)
}

// How each date was read, or why it was flagged. A semicolon in `notes` ends a line.
fn read_as(notes: Str, more_setup: Str = "") -> Text {
  verdicts_on(notes.replace(";", "\n"), more_setup).map(summary).join("; ")
}

fn summary(verdict: Verdict) -> Text {
  match verdict {
    :paired(date, _) => "{date.year}-{date.month}-{date.day}"
    :already_paired => "already paired"
    :unjudged => "unjudged"
    :flagged(:several(_)) => "several"
    :flagged(:wrong_weekday(_)) => "weekday"
    :flagged(:outside_table) => "outside"
    :flagged(:no_year) => "no year"
    :flagged(:no_month) => "no month"
    :flagged(:no_such_day) => "no day"
    :flagged(flag) => flag.message()
  }
}

test "a year carries both ways, across calendars and new years" {
  expect read_as("30 Dec 2023; 2 Jan; 20 Poush") == "2023-12-30; 2024-1-2; 2080-9-20"
  expect read_as("29 Chait; 12 April; 2 Baisakh 2081") == "2080-12-29; 2024-4-12; 2081-1-2"
  expect read_as("2 Jan 2024; 30 Dec; 28 Dec 2023") == "2024-1-2; 2023-12-30; 2023-12-28"
}

test "entries between two others may be far from both" {
  expect read_as("10 Jan 2024; 5 June; 6 June; 20 Nov 2024")
    == "2024-1-10; 2024-6-5; 2024-6-6; 2024-11-20"
  expect read_as("1 Jan 2024; 5 Feb; 20 Dec 2024") == "2024-1-1; 2024-2-5; 2024-12-20"
}

test "neighbors that disagree leave the year open" {
  expect read_as("1 Apr 2023; 5 Apr; 9 Apr; 12 Apr 2024") == "2023-4-1; several; several; 2024-4-12"
  expect read_as("12 Apr 2024; 9 Apr; 5 Apr; 1 Apr 2023") == "2024-4-12; several; several; 2023-4-1"
  expect read_as("10 Apr 2023; 9 Apr; 1 Dec 2024") == "2023-4-10; several; 2024-12-1"
}

test "a year isn't carried over a long gap, or to what follows it" {
  expect read_as("10 Apr 2024; 15 Nov; 20 Feb") == "2024-4-10; no year; no year"
  expect read_as("10 Apr 2024; 9 July") == "2024-4-10; 2024-7-9"
  expect read_as("10 Apr 2024; 10 July") == "2024-4-10; no year"
  expect read_as("10 Apr 2024; 10 July", "reach = 91") == "2024-4-10; 2024-7-10"
}

test "a weekday chooses among the plausible years" {
  expect read_as("1 Apr 2022; Fri 5 Apr; 9 Apr; 12 Apr 2024")
    == "2022-4-1; 2024-4-5; 2024-4-9; 2024-4-12"
  expect read_as("10 Apr 2024; 15 Nov; Sat 16 Nov") == "2024-4-10; 2024-11-15; 2024-11-16"
  expect read_as("10 Apr 2024; Fri 15 Nov; 20 Jan") == "2024-4-10; 2024-11-15; 2025-1-20"
}

test "a slip in a weekday or a day doesn't move a date to another year" {
  expect read_as("12 Apr 2024; Sun 13 Apr; 14 Apr") == "2024-4-12; weekday; 2024-4-14"
  expect read_as("28 Feb 2023; 29 Feb; 2 March") == "2023-2-28; no day; 2023-3-2"
  expect read_as("31 Jeth 2082; Friday 32 Jeth") == "2082-2-31; no day"
}

test "notes with no year at all need a weekday that fits one year of the table" {
  expect read_as("30 Chait; शनिबार १ बैशाख; 14 April") == "2080-12-30; 2081-1-1; 2024-4-14"
  expect read_as("Sunday 1 Baisakh") == "no year"
  expect read_as("29 Feb") == "no year"
}

test "dates that run off the table aren't pulled back into it" {
  expect read_as("29 Chait 2083; 2 Baisakh; 20 April") == "2083-12-29; outside; outside"
  expect read_as("28 Chait; 2 Baisakh 2078") == "outside; 2078-1-2"
  expect read_as("12 Apr 2024; 3 Mar 1960; 4 Mar; 14 Apr 2024")
    == "2024-4-12; outside; several; 2024-4-14"
  expect read_as("30 Chait 2094; Saturday 1 Baisakh") == "outside; outside"
}

test "a date in prose goes by its entry, and doesn't sway the next" {
  expect read_as("Due 1 May; 12 Apr 2024: back on 20 Baisakh") == "2024-5-1; 2024-4-12; 2081-1-20"
  expect read_as("12 Apr 2024; Dug 3 Mar 2022, lined 9 Mar; 14 Apr")
    == "2024-4-12; 2022-3-3; several; 2024-4-14"
  expect read_as("12 Apr 2024; March 2022 was dry; 14 Apr").ends_with("2024-4-14")
}

test "prose gives the year if no entry does" {
  expect read_as("We came on 12 Apr 2024 and left on 14 Apr") == "2024-4-12; 2024-4-14"
  expect read_as("Begun 12 Apr 2024; 14 Apr; 1 July; 1 Sep")
    == "2024-4-12; 2024-4-14; 2024-7-1; 2024-9-1"
  expect read_as("Begun 12 Apr 2024, dug 3 Mar 2022; 14 Apr") == "2024-4-12; 2022-3-3; several"
}

test "a month's heading gives its year to the entries below" {
  expect read_as("## April 2024; 2 April; ## May 2025; 3 May")
    == "2024-4-1; 2024-4-2; 2025-5-1; 2025-5-3"
}

test "a year in figures tells its calendar, if only one is near the table" {
  expect read_as("2081-01-15; 27/04/2024; २०८१।१।१६; 17/01/81")
    == "2081-1-15; 2024-4-27; 2081-1-16; 2081-1-17"
  expect read_as(each("1990-03-03", "2090-01-01")) == "outside"
  expect read_as(each("2081-01-32", "2024-13-01")) == "no day"
}

// With these, the table has a year 2024 in each calendar.
fn years_from_2000() -> Text {
  List.filled_by(78, n => "year {2000 + n} = 31 31 32 31 31 31 30 29 30 29 30 30\n").join("")
}

test "neighbors, an era or a weekday tell the calendar when the year can't" {
  long = years_from_2000()
  expect read_as("2024-04-13", long) == "several"
  expect read_as("2030-04-13", long) == "several"
  expect read_as("Sat 2024-04-13", long) == "several"  // It's a Saturday in both.
  expect read_as("Mon 2024-05-13", long) == "2024-5-13"
  expect verdicts_on("2024-04-12 AD\n2024-04-13", long)[1] is :paired(Date { calendar: :ad, .. }, _)
  expect verdicts_on("12 Saun 2024\n2024-04-13", long)[1] is :paired(Date { calendar: :bs, .. }, _)
}

test "neighbors tell both the year and the calendar" {
  expect read_as("12 Apr 2024; 15/4; 15/1") == "2024-4-12; 2024-4-15; 2081-1-15"
  expect read_as("10 Apr 2024; 20/3") == "2024-4-10; several"
}

test "which number is the month takes more than nearness" {
  expect read_as("10 Apr 2024: due 03/09/2024") == "2024-4-10; several"
  expect read_as("10 Apr 2024: dug 24/04/13") == "2024-4-10; several"
  expect read_as("03/05/2021") == "several"
  expect read_as("04/04/2024") == "2024-4-4"
  expect read_as("Wed 03/04/2024") == "2024-4-3"
  expect read_as("2 Apr 2024; 03/04/2024; 5 Apr") == "2024-4-2; 2024-4-3; 2024-4-5"
  expect read_as("03/04/2024; 81/01/15", "order = day-first") == "2024-4-3; 2081-1-15"
  expect read_as("03/04/2024", "order = month-first") == "2024-3-4"
}

test "a year's heading gives its year to the entries below" {
  expect read_as("10 Apr 2023;# 2024; 12 Apr").ends_with("2024-4-12")
  expect read_as("# २०८१ साल; 20 Chait").ends_with("2081-12-20")
}

test "an entry may be a week out of order, and no more" {
  expect read_as("10 Apr 2023; 3 Apr; 1 Dec 2024") == "2023-4-10; several; 2024-12-1"
  expect read_as("10 Apr 2023; 2 Apr; 1 Dec 2024") == "2023-4-10; 2024-4-2; 2024-12-1"
}

test "a weekday doesn't carry a date more than a year from its neighbors" {
  expect read_as("10 Apr 2024; Sat 15 Nov") == "2024-4-10; weekday"  // It would fit 2025.
}

test "a reading is a rival up to 20 years beyond the table" {
  expect read_as("2046-04-13", years_from_2000()) == "several"
  expect read_as("2048-04-13", years_from_2000()) == "2048-4-13"
}

test "an entry whose readings are far apart doesn't place the next" {
  expect read_as("03/09/2024; 5 June") == "several; no year"
}

type Gap = Int where 0 <= it <= 90
data Entry { gap: Gap, is_nepali: Bool, has_year: Bool, has_weekday: Bool }

const nepali_months = "Baisakh Jeth Asar Saun Bhadau Asoj Kartik Mangsir Poush Magh Phagun Chait"

fn date_on(day: Int, is_nepali: Bool) -> Date {
  today = time.Date.from_day_number(day)
  gregorian = Date { calendar: :ad, year: today.year, month: today.month, day: today.day }
  if not is_nepali { return gregorian }
  team().months.counterpart(gregorian) else panic("the day is in the table")
}

fn day_and_month(date: Date) -> Text {
  month = if date.calendar == :bs {
    nepali_months.words().list()[date.month - 1]
  } else {
    time.month_names[date.month - 1]
  }

  "{date.day} {month}"
}

fn Entry.written(self, date: Date, day: Int) -> Text {
  weekday = if @has_weekday { "{weekday_of(day).name} " } else { "" }
  year = if @has_year { " {date.year}" } else { "" }
  "{weekday}{day_and_month(date)}{year}: rain\n"
}

test "a diary with any one year written is read as it was meant" (
  start: u16,
  entries: List<Entry>,
) {
  months = team().months
  var day = months.first_day() + Int(start) % 2000, notes = "", meant = List<Date>()
  for entry in entries {
    day += entry.gap
    if not months.covers(day) { break }
    date = date_on(day, entry.is_nepali)
    notes += entry.written(date, day)
    meant.push(date)
  }

  if entries[..meant.size].any(entry => entry.has_year) {
    expect verdicts_on(notes)
        .filter_map(verdict => if verdict is :paired(date, _) { some(date) } else { none })
      == meant
  }
}

test "a heading's year holds beyond the first entry below it" {
  expect read_as("# 2024; 5 Jan; 20 Dec").ends_with("2024-12-20")
  expect read_as("# 2081; 5 Baisakh; 20 Chait").ends_with("2081-12-20")
  expect read_as("# 2024; 5 Jan; 5 March;# 2025") == "2024-1-1; 2024-1-5; 2024-3-5; 2025-1-1"
  expect read_as("# April 2024; 2 Apr; 3 Apr;# April 2025").contains("2024-4-3")
}

test "a heading covers the last day of a long year or month" {
  expect read_as("# 2024; 31 Dec").ends_with("2024-12-31")
  expect read_as("# Jeth 2080; 32 Jeth;# Jeth 2081").contains("2080-2-32")
}

test "an entry is never converted outside its year's heading, and is converted if it's in order" (
  offsets: List<u16>,
  is_nepali: Bool,
  is_in_order: Bool,
) {
  months = team().months
  var dates = offsets.map(offset => date_on(months.first_day() + Int(offset) % 2191, is_nepali))
  dates.sort_by(date => (date.year, if is_in_order { date.month * 32 + date.day } else { 0 }))

  var notes = "", meant = List<Date?>()
  for section in dates.chunks_by(date => date.year) {
    notes += "# {section[0].year}\n"
    meant.push(none)
    for date in section {
      notes += "{day_and_month(date)}: rain\n"
      meant.push(date)
    }
  }

  for at, verdict in verdicts_on(notes) {
    date = meant[at] else continue
    expect if verdict is :paired(read, _) { read == date } else { not is_in_order }
  }
}

test "a date that only happens to begin a line doesn't move the next entries to its year" {
  expect read_as("10 Apr 2024: history;- 3 March 2022: well dug; 11 Apr")
    == "2024-4-10; 2022-3-3; several"
  expect read_as("10 Apr 2024: the permit runs until; 3 March 2025.; 11 Apr")
    == "2024-4-10; 2025-3-3; several"
}

test "wherever an entry speaks of another day, the next isn't converted as the wrong one" (
  start: u16,
  other: u16,
  gap: Gap,
  is_nepali: Bool,
) {
  first_day = team().months.first_day()
  (day, other_day) = (first_day + Int(start) % 2100, first_day + Int(other) % 2191)
  [entry, spoken, next] = [day, other_day, day + gap].map(it => date_on(it, is_nepali))
    else panic("three days have three dates")
  lead = each(" on ", " on\n", " until\r\n  ", " since\n> ", ":\n- ", ".\n\n")

  // A later day that begins a line of its own is an entry.
  if other_day > day and lead is ":\n- " | ".\n\n" { return }

  notes = "{day_and_month(entry)} {entry.year}: told of it{lead}"
    + "{day_and_month(spoken)} {spoken.year}\n{day_and_month(next)}: rain"
  if verdicts_on(notes)[2] is :paired(read, _) { expect read == next }
}

test "the doubt about a jump lasts until a weekday or a second year settles it" {
  jump = "10 Apr 2024; 3 March 2022"
  expect read_as("{jump}; 9 March; 11 Apr").ends_with("2022-3-9; several")
  expect read_as("{jump}; 5 May 2021; 11 Apr").ends_with("several")
  expect read_as("{jump}; Thu 11 Apr; 12 Apr").ends_with("2024-4-11; 2024-4-12")
  expect read_as("{jump}; 11 Apr 2022; 12 Apr").ends_with("2022-4-11; 2022-4-12")
  expect read_as("{jump}; 1 Feb 2025; 12 Apr").ends_with("2025-4-12")
  expect read_as("10 Apr 2024: moved on;; 3 March 2025; 11 Apr").ends_with("2025-4-11")
}

test "next year's visit doesn't get last year's dates" {
  expect read_as("10 Apr 2024; 11 Apr; 15 March; 16 March")
    == "2024-4-10; 2024-4-11; several; several"
  expect read_as("10 Apr; 15 March 2025") == "several; 2025-3-15"
}

// A visit that comes this many days short of a year looks like a step back.
type DaysEarly = Int where 10 <= it <= 88
type Pause = short(Gap) | until_next_year(DaysEarly)
data Visit { pause: Pause, is_nepali: Bool, has_weekday: Bool }
type Visits = List<Visit> where 2 <= it.size <= 6

// Counts the rival years of the entry `at`. On the way from the entry `dated`, each long pause adds
// one. The nearest are dropped if they have no such day, or have it on another weekday.
fn rival_count(visits: [Visit], meant: [Date], dated: Int, at: Int) -> Int {
  if at == dated { return 0 }
  inward = (dated - at).sign()
  var count = rival_count(visits, meant, dated, at + inward)
  if visits[max(at, at + inward)].pause is :until_next_year(_) { count += 1 }

  (date, months) = (meant[at], team().months)
  weekday = if visits[at].has_weekday { months.day_of(date).map(weekday_of) } else { none }
  while not Reading.of(Date { ..date, year: date.year + inward * count }, months).fits(weekday) {
    count -= 1
  }

  count
}

test "in a diary of yearly visits, a date is read as it was meant, or flagged if it can't be told" (
  start: u8,
  visits: Visits,
  choice: u8,
) {
  dated = Int(choice) % visits.size
  var day = team().months.first_day() + Int(start), notes = "", meant = List<Date>()
  for at, visit in visits {
    if at > 0 {
      day += match visit.pause {
        :short(gap) => gap
        :until_next_year(early) => 365 - early
      }
    }

    // A weekday can't rule out a Nepali date that's beyond the table.
    date = date_on(day, visit.is_nepali and not visit.has_weekday)
    weekday = if visit.has_weekday { "{weekday_of(day).name} " } else { "" }
    year = if at == dated { " {date.year}" } else { "" }
    notes += "## {weekday}{day_and_month(date)}{year}\nIt rained on {day_and_month(date)}.\n"
    meant.push(date)
  }

  judged = verdicts_on(notes)
  for at, date in meant {
    for verdict in judged[2 * at..2 * at + 2] {
      if rival_count(visits, meant, dated, at) == 0 {
        expect verdict is :paired(read, _) and read == date
      } else {
        expect verdict is :flagged(:several(dates)) and dates.has(date)
      }
    }
  }
}

test "a step back of a week has no rival, and one of eight days has" {
  expect read_as("10 Apr 2024; 3 Apr; 27 March") == "2024-4-10; 2024-4-3; 2024-3-27"
  expect read_as("10 Apr 2024; 2 Apr; 11 Apr") == "2024-4-10; several; several"
  expect read_as("10 Apr; 3 Apr 2024") == "2024-4-10; 2024-4-3"
  expect read_as("1 Apr; 10 Apr; 2 Apr 2024") == "several; several; 2024-4-2"
}

test "a weekday settles a step back for its entry and those beyond, and for no others" {
  expect read_as("10 Apr 2024; 15 March; Sat 16 March; 17 March")
    == "2024-4-10; several; 2024-3-16; 2024-3-17"
  expect read_as("10 Apr 2024; 11 Apr; 15 March; 10 Feb; Tue 17 March; 18 March")
    == "2024-4-10; 2024-4-11; several; several; 2026-3-17; 2026-3-18"
  expect read_as("9 Apr; Wed 10 Apr; 11 Apr; 14 March; 15 March 2025")
    == "2024-4-9; 2024-4-10; several; 2025-3-14; 2025-3-15"
  expect read_as("20 Feb 2024; 4 March; Tue 25 Feb") == "2024-2-20; 2024-3-4; 2025-2-25"
}

test "a day that only one of the years has settles a step back" {
  expect read_as("30 Poush; 4 Jan 2024") == "2079-9-30; 2024-1-4"
  expect read_as("10 March 2024; 29 Feb") == "2024-3-10; 2024-2-29"
}

test "rival years carry over a gap that's only within reach in one of them" {
  expect read_as("14 Apr; 29 Asar; 3 July; 23 June 2023") == "several; several; several; 2023-6-23"
}

test "a step back counts if it's more than a week in the year that keeps the order" {
  expect read_as("14 Apr 2021; 14 Feb; 29 Mangsir; Tue 5 Dec").ends_with("2023-12-5")
}

test "a weekday that fits two of the years settles nothing" {
  expect read_as("14 Apr 2021; 10 Feb; 14 Nov; 20 Aug; 25 May; Fri 28 Feb").ends_with("several")
}

test "a weekday that fits neither year settles nothing" {
  expect read_as("10 Apr 2024; 15 March; Thu 20 Apr; 21 Apr")  // It would fit 2023.
    == "2024-4-10; several; weekday; several"
}

test "a step back has no rival between written years, within a heading, or in prose" {
  expect read_as("10 Apr 2024; 15 March; 1 Feb 2024") == "2024-4-10; 2024-3-15; 2024-2-1"
  expect read_as(each("# 2024", "# April 2024") + "; 25 Apr; 2 Apr").ends_with("2024-4-2")
  expect read_as("# April 2024; 25 Apr; 15 March").ends_with("several")
  expect read_as("10 Apr 2024: closed on 15 March; 11 Apr") == "2024-4-10; 2024-3-15; 2024-4-11"
}

test "prose shares its entry's rival years, above the first entry too" {
  expect read_as("10 Apr 2024; 15 March: left on 20 Feb, back Sun 16 March; 17 March")
    == "2024-4-10; several; several; 2025-3-16; several"
  expect read_as("Due 1 May; 10 Apr; 15 March 2025") == "several; several; 2025-3-15"
}

test "a year near an entry settles a step back if it agrees" {
  expect read_as("10 Apr 2024; **15 March** 2024: rain; 16 March").ends_with("2024-3-15; 2024-3-16")
  expect read_as("10 Apr 2024;# Survey 2024-25; 15 March").ends_with("several")
}

test "a step back has a rival when the year comes from prose or a weekday" {
  expect read_as("Begun 12 Apr 2024; 14 Apr; 15 March") == "2024-4-12; 2024-4-14; several"
  expect read_as("14 Apr: begun 12 Apr 2024; 15 March") == "2024-4-14; 2024-4-12; several"
  expect read_as("Sat 13 Apr; 14 Apr; 15 March") == "2024-4-13; 2024-4-14; several"
  expect read_as("Typed 20 May 2024; 10 Apr; 1 June") == "2024-5-20; 2024-4-10; 2024-6-1"
}

test "figures that may be in order make no step back, and hide none" {
  expect read_as("20 Apr 2024; 4/5; 6 May").ends_with("2024-5-6")
  expect read_as("20 Apr 2024; 4/5; 6 Apr").ends_with("several")
}

test "however many steps back there are, no entry beyond them is converted" {
  judged = verdicts_on("10 Apr 2024\n" + "15 March\n10 Apr\n".repeat(40))
  expect judged[1..].all(verdict => verdict is :flagged(_))
}

// An aside is a deadline or a memory. The columns are how its entry begins, what comes before the
// first aside, and what comes before any others.
table AsideLayout       | mark: Str    | first: Str               | more: Str {
  bullets_in_section    | "## "        | "\n- "                   | "\n- "
  paragraphs_in_section | "\u{feff}# " | "\r\n\r\n"               | "\r\n\r\n"
  list_under_prose      | ""           | "\nDeadlines:\n* "       | "\n* "
  wrapped_prose         | ""           | "\nThe permit expires\n" | "\nand visa 2 expires\n"
}

data Aside { distance: u16, is_nepali: Bool }
type FewAsides = List<Aside> where 1 <= it.size <= 4

// It's always beyond the sample's reach.
fn Aside.days_from_entry(self) -> Int { 91 + Int(@distance) % 1000 }

// Writes an entry on `day` that goes on to speak of these dates.
fn AsideLayout.entry(self, day: Int, asides: [Date]) -> Text {
  today = date_on(day, false)
  var notes = "{@mark}{day_and_month(today)} {today.year}"
  for at, date in asides {
    notes += "{if at == 0 { @first } else { @more }}{day_and_month(date)} {date.year}."
  }

  notes
}

test "whatever deadlines an entry lists, no date after them is converted as the wrong one" (
  start: u16,
  layout: AsideLayout,
  deadlines: FewAsides,
  next: Entry,
) {
  day = team().months.first_day() + Int(start) % 700
  due = deadlines.map(deadline => date_on(day + deadline.days_from_entry(), deadline.is_nepali))
  var notes = layout.entry(day, due)
  meant = date_on(day + next.gap, next.is_nepali)
  notes += "\nWe leave on {day_and_month(meant)}.\n\n"
    + "{layout.mark}{next.written(meant, day + next.gap)}{layout.mark}{day_and_month(meant)}"
  [.., in_prose, first, second] = verdicts_on(notes) else panic("the notes end in three dates")
  for verdict in [in_prose, first, second] {
    if verdict is :paired(read, _) { expect read == meant }
  }

  if next.has_year { expect second is :paired(_, _) }
}

test "other jumps ahead carry their year on" {
  above = each(
    "10 Apr 2024: rain",
    "10 Apr 2024; Rain.; ",
    "## 10 Apr 2024; Rain.;## Second visit",
    "## 10 Apr 2024;# Visit 2; Rain.;",
    "# April 2024; 10 Apr;",
  )
  expect read_as("{above}; 3 March 2025; 11 Apr").ends_with("2025-3-3; 2025-4-11")
}

test "the doubt about a deadline lasts until a weekday or a year settles it" {
  jump = "10 Apr 2024; Rain.; 3 March 2025"
  expect read_as("{jump};; 4 March;; 11 Apr").ends_with("2025-3-4; several")
  expect read_as("{jump};; Mon 4 March;; 11 Apr").ends_with("weekday; several")
  expect read_as("{jump};; 11 Apr;; Fri 12 Apr; 13 Apr").ends_with("several; 2024-4-12; 2024-4-13")
  (settling, year) = each(
    ("## 4 March 2025", 2025),
    ("; Tue 4 March", 2025),
    ("Snow.; Fri 11 Apr", 2025),
    ("Snow.; Thu 11 Apr", 2024),
    ("Snow.; 11 Apr 2024", 2024),
  )
  expect read_as("{jump}; {settling}; Rain.; 12 Apr").ends_with("{year}-4-12")
}

test "an earlier jump that isn't settled doesn't hide a later one" {
  earlier = each("10 Nov 2022", "10 Nov 2026")
  expect read_as("{earlier}; Rain.; 10 Apr 2024; It expires; 3 March 2025;; 11 Apr")
    .ends_with("several")
  expect read_as("10 Nov 2022; Rain.; 10 Apr 2024;; 3 March 2022;; 11 Apr").ends_with("several")
}

test "a deadline may have a month alone, a weekday for its year, or the first year in the notes" {
  expect read_as("10 Apr 2024; It expires; April 2025.;; 11 Apr").ends_with("several")
  expect read_as("## 10 Apr 2024;- Sat 15 March;## 11 Apr").ends_with("2025-3-15; several")
  expect read_as("## Wed 10 Apr;## 11 Apr;- 3 March 2025;## 12 Apr").ends_with("several")
}

test "flagged entries that may be in order shorten a jump ahead, but don't hide one" {
  expect read_as("25 Dec 2023; 24/3;## 8/3; 20 Sep 2024; 19 Dec").ends_with("2024-12-19")
  expect read_as("## 10 Apr 2024" + ";## 11 Apr".repeat(9) + ";- 15 Apr 2025;## 12 Apr")
    .ends_with("2025-4-15; several")
}

test "a near deadline doesn't hide where a section was before a far one" {
  expect read_as("## 10 Apr 2024;- 20 June 2024;- 3 March 2025;## 11 Apr").ends_with("several")
}

test "the doubt about a deadline goes on with the entries, beyond the reach" {
  expect read_as("## 10 Apr 2024;- 3 March 2025;## 1 June;## 20 Aug;- 1 Nov 2025;## 28 Oct")
    == "2024-4-10; 2025-3-3; several; several; 2025-11-1; several"
}

test "a range counts as any of its days, on either side of the written year" {
  expect read_as("1-20 Jan 2024; 19 Apr") == "2024-1-1; 2024-4-19"
  expect read_as("1-20 Jan 2024; 20 Apr") == "2024-1-1; no year"
  expect read_as("1-20 Jan; 19 Apr 2024") == "2024-1-1; 2024-4-19"
  expect read_as("20 Apr 2024; 5-25 Apr; 6 Apr") == "2024-4-20; 2024-4-5; 2024-4-6"
  expect read_as("20 Apr; 5-25 Apr; 6 Apr 2024") == "2024-4-20; 2024-4-5; 2024-4-6"
  expect read_as("20 Apr 2024; 5-12 Apr") == "2024-4-20; several"
  expect read_as("# Baisakh 2081; 25 Baisakh; 12-15 Apr").ends_with("2024-4-12")
}

test "a range that's flagged for its second day doesn't hold up the next entry" {
  expect read_as("27 Apr 2024; {each("28 to 3 May", "29-31 Apr")}; 4 May").ends_with("2024-5-4")
}

test "a deadline or a birthday doesn't move a short date to its year" {
  aside = each("It expires; 3 March 2025", "It expires; March 2025", "- 3 March 2022: well dug")
  expect read_as("10 Apr 2024;{aside};; 11 तारिख").ends_with("several")
  expect read_as("## 10 Apr 2024;{aside};## 11 तारिख;## 12 Apr").ends_with("2024-4-11; 2024-4-12")
}

test "a short date settles a jump only as a full one would" {
  expect read_as("10 Apr 2024; Rain.; 3 March 2025;; Wed 19; 12 Apr")
    .ends_with("2025-3-19; 2025-4-12")

  // This may also be 11 Baisakh 2081.
  expect read_as("10 Apr 2024; Rain.; 3 March 2025;; Tue 11").ends_with("several")
  expect read_as("## 10 Apr 2024;## 12 Apr 2022;## 15 तारिख;## 16 Apr")
    .ends_with("several; several")
}

test "a base is in doubt if it has a rival year, a wrong weekday or a backward range" {
  base = each("15 March", "Sun 15 Apr", "15-12 Apr", "15 Nov")
  expect read_as("10 Apr 2024; {base}; 16 तारिख").ends_with("no month")
}

type ShortGap = Int where 0 <= it <= 20
data Heading { gap: ShortGap, is_nepali: Bool, is_short: Bool }
type Headings = List<Heading> where 1 <= it.size <= 12
type Repeats = Int where 1 <= it <= 25

test "leaving the month off a later गते heading changes no heading's bracket" (
  start: u16,
  pattern: Headings,
  repeats: Repeats,
  choice: u8,
) {
  // Repeating one heading makes runs of short ones that outlast the reach, or a year.
  middle = pattern.size / 2
  headings = pattern[..middle] + List.filled(repeats, pattern[middle]) + pattern[middle..]
  dated = Int(choice) % headings.size
  var day = team().months.first_day() + Int(start) % 1400, full = "", short = ""
  for at, heading in headings {
    day += heading.gap
    date = date_on(day, heading.is_nepali or heading.is_short)
    named = "## {day_and_month(date)}" + if at == dated { " {date.year}\n" } else { "\n" }
    full += named
    short += if heading.is_short and at > 0 and at != dated { "## {date.day} गते\n" } else { named }
  }

  judged = verdicts_on(short)
  expect judged == verdicts_on(full) and judged.all(verdict => verdict is :paired(_, _))
}

test "a year is carried both ways through a whole year of short entries" {
  year = "; 16 गते; 1 गते".repeat(12)
  expect read_as("1 Baisakh 2080{year}; 5 Baisakh").ends_with("2081-1-1; 2081-1-5")
  expect read_as("1 Baisakh{year}; 5 Baisakh 2081").starts_with("2080-1-1; 2080-1-16")
}

test "a short entry that's out of order makes no step back for the entry above it" {
  expect read_as("10 Apr; 29 तारिख; 12 Apr 2024") == "2024-4-10; 2024-4-29; 2024-4-12"
}

const long_diary = "Permit of 1 Apr 2024; 12 Apr; 20 June; 1 Sep; 15 Nov; 10 Jan; 3 March"

test "a year in prose that fits both ends of a long diary gives each entry a rival" {
  expect read_as(long_diary) == "2024-4-1" + "; several".repeat(6)
  expect read_as("Permit of 1 Apr 2024; 12 Apr; 20 June; 10 Jan; 3 March")
    == "2024-4-1; several; several; no year; no year"
  expect read_as("Permit of 1 Apr 2024;## 12 Apr;- 15 Nov: visa;## 13 Apr")
    == "2024-4-1; 2024-4-12; no year; 2024-4-13"
}

test "a weekday, a leap day or a title settles which end the prose goes with" {
  (entry, settling, year) = each(
    ("1 Sep", "Sun 1 Sep", 2024),
    ("1 Sep", "Fri 1 Sep", 2023),
    ("3 March", "29 Feb", 2023),
    (" 12 Apr", "# 2024 season; 12 Apr", 2024),
  )
  expect read_as(long_diary.replace(entry, settling))
    == "2024-4-1; {year}-4-12; {year}-6-20; {year}-9-1; {year}-11-15; {year + 1}-1-10; {year + 1}-"
      + if settling == "29 Feb" { "2-29" } else { "3-3" }
}

test "a short heading doesn't look back, whatever word the line above ends in" {
  expect read_as("## 1 Baisakh 2081; The rain goes on;## २१ गते") == "2081-1-1; 2081-1-21"
}

test "whichever entry the prose's year is from, no entry of a diary gets another" (
  start: u16,
  entries: List<Entry>,
  choice: u8,
) {
  var day = team().months.first_day() + 400 + Int(start) % 400, notes = "", meant = List<Date>()
  for entry in entries.first_items(12) {
    day += entry.gap
    date = date_on(day, entry.is_nepali)
    notes += Entry { ..entry, has_year: false }.written(date, day)
    meant.push(date)
  }

  if meant.is_empty() { return }
  told = meant[Int(choice) % meant.size]
  judged = verdicts_on("Typed on {day_and_month(told)} {told.year}.\n\n{notes}")
  for at, date in meant {
    if judged[at + 1] is :paired(read, _) { expect read == date }
  }
}

test "a year in prose reaches a diary where only short entries are near it" {
  judged = read_as("Typed 1 Bhadau 2081;; 1 Baisakh" + "; 16 गते; 1 गते".repeat(8))
  expect judged.starts_with("2081-5-1; 2081-1-1") and judged.ends_with("2081-9-1")
}

test "a gap that's beyond the reach only in a leap year doesn't hide the prose's other year" {
  judged = read_as("Typed 8 March 2023; 6 June; 3 Sep; 1 Dec; 1 March; 8 March; 6 June; 7 June")
  expect judged == "2023-3-8" + "; several".repeat(7)
}

test "whatever old days an entry recalls, no date in the prose after them gets the wrong one" (
  start: u16,
  layout: AsideLayout,
  memories: FewAsides,
  gap: ShortGap,
  next: Entry,
) {
  day = team().months.first_day() + 1200 + Int(start) % 700
  past = memories.map(memory => date_on(day - memory.days_from_entry(), memory.is_nepali))
  notes = layout.entry(day, past)
  for (ahead, is_short) in [(Int(next.gap), false), (Int(gap), true)] {
    meant = date_on(day + ahead, next.is_nepali)
    weekday = if next.has_weekday { "{weekday_of(day + ahead).name} " } else { "" }
    day_word = if next.is_nepali { "गते" } else { "तारिख" }
    date = if is_short { "{meant.day} {day_word}" } else { day_and_month(meant) }
    for lead in [" We go on ", "\n\nWe go on ", "\nWe go on\n"] {
      if verdicts_on("{notes}{lead}{weekday}{date}.").last() is some(:paired(read, _)) {
        expect read == meant
      }
    }
  }
}

test "prose after a memory is flagged if it could go by either, and a weekday settles it" {
  (prose, read) = each(
    ("12 Apr 2022 was wet. We came on 1 Apr", "several"),
    ("3 March 2022 was wet, and so was 9 March", "2022-3-9"),
    ("12 Apr 2022 was wet, and so was Fri 15 Apr", "2022-4-15"),
    ("12 Oct 2022 was wet. We go on 15 तारिख", "several"),
    ("12 Oct 2022 was wet. We go on Mon 15 तारिख", "2024-4-15"),
    ("12 Oct 2022 was wet. In July we go on Mon 15 तारिख", "no month"),
    ("12 Apr 2022; 14 Apr 2022; We go on 15 Apr", "several"),
    ("April 2022; We go on 15 Apr", "several"),
    ("20 June 2024; 12 Apr 2022; We go on 15 Apr", "several"),
    ("12 Apr 2022;## 1 June;## 20 Aug;- 25 Aug 2022; We go on 28 Aug", "several"),
  )
  expect read_as("## 10 Apr 2024;{prose}").ends_with(read)
}

test "the doubt about a memory ends when the entries go on, or a heading has a year" {
  (entry, year) = each(("- 11 Apr 2024", 2024), ("## Thu 11 Apr", 2024), ("## 13 Apr 2022", 2022))
  expect read_as("## 10 Apr 2024;- 12 Apr 2022;{entry}; We go on 15 Apr").ends_with("{year}-4-15")
}

test "other jumps back give the prose their year" {
  above = each("10 Apr 2024: rain;", "10 Apr 2024; Rain.;;", "## 10 Apr 2024; It goes on;##")
  expect read_as("{above} 12 Apr 2022; We go on 15 Apr").ends_with("2022-4-15")
}

test "coming back from a deadline isn't a memory" {
  expect read_as("## 10 Apr 2024;- 3 March 2025;- 11 Apr 2024; We go on 15 Apr")
    .ends_with("2024-4-15")
}

test "a weekday and a number in the other calendar don't put the entries a year early" {
  expect read_as("## 13 Mangsir;## Fri 2;## 21 Mangsir 2079") == "2079-8-13; 2022-12-2; 2079-8-21"
  expect read_as("## 29 July;## Sun 14;## 2 August 2023") == "2023-7-29; 2080-4-14; 2023-8-2"
}

type HeadingForm = full | day_word | weekday | weekday_and_word
data Stop { gap: ShortGap, is_nepali: Bool, form: HeadingForm }
type Stops = List<Stop> where 1 <= it.size <= 8

test "it makes no difference which full heading has the year" (
  start: u16,
  pattern: Stops,
  repeats: Repeats,
) {
  middle = pattern.size / 2
  ends = [Stop { ..pattern[0], form: :full }]
  stops =
    ends + pattern[..middle] + List.filled(repeats - 1, pattern[middle]) + pattern[middle..] + ends
  var day = team().months.first_day() + Int(start) % 1400
  var headings = List<Text>(), full = List<(Int, Date)>()
  for at, stop in stops {
    day += stop.gap
    date = date_on(day, stop.is_nepali)
    (weekday, word) = (weekday_of(day).name, if stop.is_nepali { "गते" } else { "तारिख" })
    if stop.form == :full { full.push((at, date)) }
    headings.push(match stop.form {
      :full => "## {day_and_month(date)}"
      :day_word => "## {date.day} {word}"
      :weekday => "## {weekday} {date.day}"
      :weekday_and_word => "## {weekday} {date.day} {word}"
    })
  }

  var first: List<Verdict>? = none
  for (dated, Date { year, .. }) in full {
    var lines = copy headings
    lines[dated] += " {year}"
    judged = verdicts_on(lines.join("\n"))
    for (at, meant) in full { expect judged[at] is :paired(read, _) and read == meant }
    if first is some(expected) { expect judged == expected } else { first = judged }
  }
}

test "a weekday and a number only show a year's pause if neither calendar has them without it" {
  later = each("## 15 Mangsir 2079", "## Mon 4;## 21 Mangsir 2079")
  expect read_as("## 13 Mangsir;## Fri 2;{later}").starts_with("2079-8-13; 2022-12-2")
  expect read_as("## 10 Apr;## Thu 11;## 15 March 2025") == "2024-4-10; 2024-4-11; 2025-3-15"
}
