// Finds the pairs that the writer made, such as "1 Baisakh 2081 (13 April 2024)". Neither date gets
// another counterpart, and they're flagged if they aren't the same day.
import ./calendar { Date }
import ./gaps { Link }
import ./mentions { Mention }
import ./verdicts { Flag, Verdict }

// In "1 Baisakh (13 April 2024)", it's the second date that gives the entry its year.
pub fn share_entries(edit found: [Mention], links: [Link]) {
  for at, link in links {
    if link == :declared and found[at].is_entry and not found[at].has_year() {
      found[at + 1].is_entry = true
    }
  }
}

// Replaces the verdicts on the dates that are already paired.
pub fn overrule(judged: [Verdict], found: [Mention], links: [Link]) -> List<Verdict> {
  dates = Dates { judged, found, links }
  List.filled_by(judged.size, at => dates.verdict(at))
}

// A date may be in two pairs, so every pair is checked against the verdicts as they first were.
data Dates { judged: [Verdict], found: [Mention], links: [Link] }

fn Dates.verdict(self, at: Int) -> Verdict {
  if @mismatch(at) is some(flag) { return :flagged(flag) }
  if @has_earlier_partner(at) or @has_later_partner(at) {
    return if @judged[at] is :flagged(:wrong_weekday(_)) { @judged[at] } else { :already_paired }
  }

  // A wrong pair has one flag, which is on its first date.
  if at > 0 and @mismatch(at - 1) is not none { :already_paired } else { @judged[at] }
}

// In "1 Baisakh to 3 Baisakh (13 April to 15 April)", each date is two places from its partner.
// The limit keeps a long list of dates from taking quadratic time.
const max_partner_distance = 7

fn Dates.has_earlier_partner(self, at: Int) -> Bool {
  for other in reverse max(at - max_partner_distance, 0)..at {
    if @links[other] == :apart { return false }
    if @is_right_pair(other, at) { return true }
  }

  false
}

fn Dates.has_later_partner(self, at: Int) -> Bool {
  for other in at + 1..min(at + 1 + max_partner_distance, @found.size) {
    if @links[other - 1] == :apart { return false }
    if @is_right_pair(at, other) { return true }
  }

  false
}

fn Dates.is_right_pair(self, first: Int, second: Int) -> Bool {
  is_counterpart(@judged[first], @found[second]) or is_counterpart(@judged[second], @found[first])
}

// Returns a flag if the writer says that this date and the next are one day, and they aren't.
fn Dates.mismatch(self, first: Int) -> Flag? {
  second = first + 1
  if @links[first] != :declared or in_one_calendar(@judged[first], @judged[second]) { return none }

  // Either they're each other's partners, or one ends a list and the other begins its twin.
  if @has_later_partner(first) and @has_earlier_partner(second) { return none }
  correction(@judged[first], @found[second]) else correction(@judged[second], @found[first])
}

fn is_counterpart(verdict: Verdict, beside: Mention) -> Bool {
  verdict is :paired(_, counterpart) and may_be(beside, counterpart)
}

fn may_be(mention: Mention, date: Date) -> Bool {
  mention.shapes.any(shape => shape.in_year(date.year) == date)
}

// Gives a date's true counterpart, if what's beside it may have been meant as that.
fn correction(verdict: Verdict, beside: Mention) -> Flag? {
  :paired(date, counterpart) = verdict else return none

  // "18 April (18/4)" only says one date twice.
  if beside.role == :bare_figures and may_be(beside, date) { return none }
  may_be_counterpart =
    beside.shapes.is_empty() or beside.shapes.any(shape => shape.calendar != date.calendar)
  if may_be_counterpart { :mismatch(date, counterpart) } else { none }
}

fn in_one_calendar(one: Verdict, other: Verdict) -> Bool {
  one is :paired(first, _) and other is :paired(second, _) and first.calendar == second.calendar
}
