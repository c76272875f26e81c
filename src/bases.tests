// Short dates, which are read from an entry above them.
import ./almanac { Style, date_parts, month_name }
import ./checks { expect_month_flags, expect_settled, flags }

test "a short entry is up to 20 days after its base" {
  expect_settled("""
    ## २०८० साल चैत २८ गते [AD=२०२४-०४-१०]
    ## ३० गते [AD=२०२४-०४-१२], शुक्रबार
    ## २ गते [AD=२०२४-०४-१४]
    ## 22 गते [AD=2024-05-04]
    ## ६ तारिख [BS=२०८१-०१-२४]
    ## Tue 7 [BS=2081-01-25]: rain
    ## Thursday the 9th [BS=2081-01-27]
    Thu 16:30 tea. We leave on the 18th.
    """)
}

test "a short date with no base, or too far from it, holds up only short ones" {
  notes = """
    ## ५ गते
    ## 1 Baisakh 2081 [AD=2024-04-13]
    ## २२ गते
    ## २३ गते
    ## 24 Baisakh [AD=2024-05-06]
    ## २३ गते
    ## २५ गते
    Back by 20 Jeth [AD=2024-06-02].
    ## 25 Baisakh [AD=2024-05-07]
    """
  expect_month_flags(notes, 5)
}

test "a weekday's calendar has to be the nearer, and a heading goes by the last heading" {
  notes = """
    ## 15 June 2024 [BS=2081-03-01]
    ## Sun 16 [BS=2081-03-02]
    ## 3 Asar [AD=2024-06-17]
    ## Tue 18
    ## 5 Asar [AD=2024-06-19]
    - 12 Asar [AD=2024-06-26]: permit expires
    ## ६ गते [AD=२०२४-०६-२०]
    ४ गते [AD=२०२४-०६-१८] पानी परेको थियो।
    ## ७ गते [AD=२०२४-०६-२१]
    - १७ गते [AD=२०२४-०७-०१]: visa expires
    ## 8 Asar [AD=2024-06-22]
    """
  expect_month_flags(notes, 1)
}

test "a range may be a base, or have no month" {
  expect_settled("""
    ## 10 April 2024 [BS=2080-12-28]
    ## 12-15 April [BS=2080-12-30..2081-01-03]
    Porters were hired for April 12 to 15, 2024 [BS=2080-12-30..2081-01-03].
    ## Tue 16 [BS=2081-01-04]
    तालिम बैशाख १० गतेदेखि १५ गतेसम्म [AD=२०२४-०४-२२..२०२४-०४-२७] हुनेछ।
    मेला १०-१२ गते [AD=२०२४-०४-२२..२०२४-०४-२४] लाग्छ।
    ## 17 April [BS=2081-01-05]
    We are away from 28 April [BS=2081-01-16] to 3 May [BS=2081-01-21].
    """)
  range = "12-15 April 2024 [BS=2080-12-30..2081-01-03]\n"
  expect_settled(range + each("12 तारिक [BS=2080-12-30]", "5 तारिक [BS=2081-01-23]"))
  expect_month_flags(range + each("11 तारिक", "6 तारिक", "५ गतेदेखि ४ गतेसम्म", "30-31 तारिख"), 1)
}

test "a weekday and a number are only a date if they stand alone at an entry's start" {
  line = each(
    "Tue 16 goats",
    "Tue 16 10:30",
    "Tue 16%",
    "Tue 16,000 seeds",
    "Tue 16-day trek",
    "Tue 16-18",
    "Tue 16th-18th",
    "Back Tue 16.",
    "| Tue | 16 |",
    "# Hours of sun 21",
  )
  expect_settled("15 April 2024 [BS=2081-01-03]\n{line}")
}

test "a short entry may look back to a day that no later month has" {
  expect_settled("## 24 July 2026 [BS=2083-04-08]\n- 32 गते [AD=2026-07-16]")
}

test "under a month's heading, a short entry is anywhere in the month that keeps the order" {
  month = "# Asar 2081\n## २ गते [AD=२०२४-०६-१६]\n## २८ गते [AD=२०२४-०७-१२]\n"
  expect_settled(each("", "## 9 May 2024 [BS=2081-01-27]\n") + month)
  expect_settled(month + "बैठक २ गते [AD=२०२४-०७-१७] हुनेछ।\n## 13 तारिख [BS=2081-03-29]")
  expect_settled(month.trim_prefix("# "))
  expect_month_flags(month + "## २ गते\n## २९ गते", 2)
  expect_settled(month + "## 1 Saun [AD=2024-07-16]\n## २ गते [AD=२०२४-०७-१७]")
  expect_month_flags("## ५ गते\n" + month, 1)
  expect_month_flags("# Asar 2081\n" + each("## 15 तारिख", "## Sun 16", "## ३२ गते"), 1)
}

test "a base above a month's or a year's heading doesn't overrule it" {
  entry = "## 28 Chait 2080 [AD=2024-04-10]\n"
  expect_settled(entry + "# 2081\n## २ गते [AD=२०२४-०४-१४]")
  expect_month_flags(entry + each("# 2082\n## २ गते", "# Asar 2081\nबैठक २ गते हुनेछ।"), 1)
}

test "a short heading is converted where a deadline gets the full one flagged" {
  section = "## 10 April 2024 [BS=2080-12-28]\n- 3 March 2025 [BS=2081-11-19]\n"
  expect flags(section + "## चैत २९ गते") == ["could be 2081-12-29 BS or 2080-12-29 BS"]
  expect_settled(section + "## २९ गते [AD=२०२४-०४-११]\n## चैत ३० गते [AD=२०२४-०४-१२]")
}

table Marker       | word: Str | has_weekday: Bool {
  gate             | " गते"     | false
  tarikh           | " तारिख"  | false
  gate_and_weekday | " गते"     | true
  weekday          | ""        | true
}

// What comes before a short date on its line, and how many days it may look back from there.
table Standpoint | lead: Str  | days_back: Int {
  heading        | "## "      | 0
  bullet         | "- "       | 20
  prose          | "We meet " | 20
}

type DaysAway = Int where -35 <= it <= 35

// Lists the readings that the rules under "Short dates" in README.md leave, as days into the table
// and whether each is Nepali.
fn short_readings(
  days: [Int],
  base: (Int, Bool),
  meant: (Int, Bool),
  marker: Marker,
) -> List<(Int, Bool)> {
  var found = List<(Int, Bool)>()
  for day in days {
    for is_nepali in [true, false] {
      if marker != :weekday and is_nepali != meant.1 { continue }
      if marker.has_weekday and (day - meant.0) % 7 != 0 { continue }
      if date_parts(day, is_nepali).2 == date_parts(meant.0, meant.1).2 {
        found.push((day, is_nepali))
      }
    }
  }

  nearest =
    found.min_by(reading => ((reading.0 - base.0).abs(), reading.1 == base.1)) else return []
  if nearest.1 == base.1 { found.filter(reading => reading.1 == base.1) } else { found }
}

const weekdays_of_table: List<Text> = ["Wed", "Thu", "Fri", "Sat", "Sun", "Mon", "Tue"]

test "a short date is read as by trying every day" (
  start: u16,
  style: Style,
  away: DaysAway,
  is_nepali: Bool,
  has_month_heading: Bool,
) {
  base = 40 + Int(start) % 2100
  day = base + away
  (year, month, _) = date_parts(base, true)
  heading = if has_month_heading { "# {month_name(month, true)} {year}\n" } else { "" }
  named = Style { ..style, layout: :day_first }
  for marker in Marker.all {
    for place in Standpoint.all {
      if (marker, place) is (:weekday, :prose) { continue }
      days = if has_month_heading and place != :prose {
        List.filled_by(32, n => base + n).filter(later => date_parts(later, true).1 == month)
      } else {
        List.filled_by(place.days_back + 21, n => base - place.days_back + n)
      }

      meant = (day, if marker == :weekday { is_nepali } else { marker != :tarikh })
      weekday = if marker.has_weekday { "{weekdays_of_table[day % 7]} " } else { "" }
      notes = "{heading}## {named.date(base)}{named.mark(base)}\n"
        + style.in_digits("{place.lead}{weekday}{date_parts(day, meant.1).2}{marker.word}")
      if short_readings(days, (base, style.is_nepali), meant, marker) is [only] {
        expect_settled(notes + Style { ..style, is_nepali: only.1 }.mark(only.0))
      } else {
        expect_month_flags(notes, 1)
      }
    }
  }
}
