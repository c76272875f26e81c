// Finds the pairs that the writer made, such as "1 Baisakh 2081 (13 April 2024)". Neither date gets
// another counterpart, and they're flagged if they aren't the same day.
import ./calendar { Extent }
import ./gaps { Link }
import ./mentions { Mention }
import ./verdicts { Flag, Verdict }

// In "1 Baisakh (13 April 2024)", it's the second date that gives the entry its year. In
// "५ गते, 17 April", it gives the month.
pub fn share_entries(edit found: [Mention], links: [Link]) {
  claim every at, mention in found {
    mention == Mention { ..(old found)[at], is_entry: mention.is_entry }
  }

  for at, link in links {
    if link.is_in_one_entry() and shares_entry(found[at], link, found[at + 1]) {
      found[at + 1].is_entry = true
    }
  }
}

fn shares_entry(first: Mention, link: Link, second: Mention) -> Bool {
  if not first.is_entry or second.is_short { return false }
  if first.is_short {
    second.needs_counterpart()
  } else {
    link == :declared and not first.has_year()
  }
}

// A pair whose other date is in a span, or is a mark of the writer's.
pub type QuotedPair = right | wrong(Flag)

// The dates in some notes, each with the verdict on it alone and its link to the next.
pub data Dates {
  found: List<Mention>,
  judged: List<Verdict>,
  links: List<Link>,
  quoted: Map<Int, QuotedPair> = Map(),  // by the end of the date
} where judged.size == found.size and links.size == found.size

// The date is near its counterpart, with nothing between them that would part a pair.
pub spec fn Dates.is_in_right_pair(self, at: Int) -> Bool {
  @begins_right_pair(at)
    or @ends_right_pair(at)
    or (@found.get(at) is some(date) and @quoted.get(date.end) is some(:right))
}

pub spec fn Dates.is_misquoted(self, at: Int) -> Bool {
  @found.get(at) is some(date) and @quoted.get(date.end) is some(:wrong(_))
}

pub spec fn Dates.begins_right_pair(self, first: Int) -> Bool {
  any second in 0..@found.size { @are_partners(first, second) }
}

pub spec fn Dates.ends_right_pair(self, second: Int) -> Bool {
  any first in 0..@found.size { @are_partners(first, second) }
}

// The distance is written out, so that a slip in the code's limit can't change the claims too.
spec fn Dates.are_partners(self, first: Int, second: Int) -> Bool {
  0 <= first < second < @found.size
    and second - first <= 7
    and (every between in first..second { @links[between] != :apart })
    and @links[first..second].count(link => link == :wrapped) <= 1
    and ((@judged[first] is :paired(_, later) and @found[second].allows_whole(later))
      or (@judged[second] is :paired(_, earlier) and @found[first].allows_whole(earlier))
      or @names_both_ends(first - 1, second)
      or @names_both_ends(first, second)
      or @names_both_ends(second - 1, first)
      or @names_both_ends(second, first))
}

// This date and the next are the range's days, as in "12-15 April (30 Chait to 3 Baisakh)".
spec fn Dates.names_both_ends(self, at: Int, range: Int) -> Bool {
  0 <= at < @found.size - 1
    and 0 <= range < @found.size
    and @links[at] == :loose
    and @judged[at] is :paired(_, Extent { first, last: none })
    and @judged[at + 1] is :paired(_, Extent { first: last, last: none })
    and @found[range].allows_whole(Extent { first, last })
}

// The writer says that this date and the next are one day in the two calendars.
pub spec fn Dates.begins_declared_pair(self, first: Int) -> Bool {
  0 <= first < @found.size - 1
    and @links[first] == :declared
    and (crosses_calendars(@judged[first], @judged[first + 1], @found[first + 1])
      or crosses_calendars(@judged[first + 1], @judged[first], @found[first]))
}

pub spec fn Dates.begins_wrong_pair(self, first: Int) -> Bool {
  @begins_declared_pair(first) and not (@begins_right_pair(first) and @ends_right_pair(first + 1))
}

pub spec fn Dates.is_in_own_pair(self, at: Int) -> Bool {
  @is_in_right_pair(at)
    or @begins_declared_pair(at)
    or @begins_declared_pair(at - 1)
    or @is_in_paired_list(at)
    or @is_misquoted(at)
}

// One date converts, and the one beside it is in the other calendar, or may be.
spec fn crosses_calendars(one: Verdict, other: Verdict, beside: Mention) -> Bool {
  :paired(date, _) = one else return false
  if other is :paired(second, _) and second.calendar == date.calendar { return false }
  if beside.role == :bare_figures and beside.allows(date) { return false }
  beside.shapes.size == 0 or any shape in beside.shapes { shape.calendar != date.calendar }
}

// Overrules the verdict on a date that the writer has paired. A date may be in two pairs, so this
// goes by the others' verdicts as they first were.
pub fn Dates.verdict(self, at: Int) -> Verdict {
  require 0 <= at < @found.size

  // A date in a pair is never converted, and any other date keeps its verdict.
  claim if @is_in_own_pair(at) { result is not :paired(_, _) } else { result == @judged[at] }

  claim if @begins_wrong_pair(at) { result is :flagged(:mismatch(_, _) | :garbled(_)) }
  claim if result == :already_paired and result != @judged[at] {
    @is_in_right_pair(at) or @begins_wrong_pair(at - 1)
  }

  if @mismatch(at) is some(flag) { return :flagged(flag) }
  quoted: read QuotedPair? = @quoted.get(@found[at].end)
  if quoted is some(:wrong(flag)) { return :flagged(flag) }
  if @has_partner(at) or quoted is some(:right) {
    return if @judged[at] is :flagged(:wrong_weekday(_)) { @judged[at] } else { :already_paired }
  }

  // A wrong pair has one flag, which is on its first date.
  if at > 0 and @mismatch(at - 1) is not none { return :already_paired }
  if @judged[at] is :paired(date, counterpart) and @is_in_paired_list(at) {
    return :flagged(:mismatch(date, counterpart))
  }

  @judged[at]
}

// The date is in one of two lists, as long as each other, that the writer says are the same days.
pub fn Dates.is_in_paired_list(self, at: Int) -> Bool {
  if not (0 <= at < @found.size) { return false }
  for last in max(at - max_partner_distance, 0)..min(at + max_partner_distance, @found.size - 1) {
    if @links[last] != :declared or in_one_calendar(@judged[last], @judged[last + 1]) { continue }
    (start, end) = (last + 1 - @list_size(last, -1), last + 1 + @list_size(last + 1, 1))
    if end - start > 2
        and start <= at < end
        and are_as_long(@found[start..=last], @found[last + 1..end]) {
      return true
    }
  }

  false
}

// A range in one list may be two dates in the other.
fn are_as_long(one: [Mention], other: [Mention]) -> Bool {
  one.size == other.size or days_named(one) == days_named(other)
}

fn days_named(dates: [Mention]) -> Int {
  dates.size + dates.count(date => date.last_day is not none)
}

// Counts the dates in one calendar that are side by side, from `from` in the direction of `step`.
fn Dates.list_size(self, from: Int, step: Int) -> Int {
  for size in 1..max_partner_distance {
    at = from + size * step
    if @links.get(min(at, at - step)) is not some(:loose) { return size }
    has_own_pair = @links.get(min(at, at + step)) is some(:declared)
    if has_own_pair or not may_share_list(@judged[from], @judged[at]) { return size }
  }

  max_partner_distance
}

// In "1 Baisakh to 3 Baisakh (13 April to 15 April)", each date is two places from its partner.
// The limit keeps a long list of dates from taking quadratic time.
const max_partner_distance = 7

pub fn Dates.has_partner(self, at: Int) -> Bool {
  @has_earlier_partner(at) or @has_later_partner(at)
}

fn Dates.has_earlier_partner(self, at: Int) -> Bool {
  require 0 <= at < @found.size

  claim result == @ends_right_pair(at)

  for other in reverse max(at - max_partner_distance, 0)..at {
    if @links[other] == :apart { return false }
    if @is_right_pair(other, at) { return true }
  }

  false
}

fn Dates.has_later_partner(self, at: Int) -> Bool {
  require 0 <= at < @found.size

  claim result == @begins_right_pair(at)

  for other in at + 1..min(at + 1 + max_partner_distance, @found.size) {
    if @links[other - 1] == :apart { return false }
    if @is_right_pair(at, other) { return true }
  }

  false
}

fn Dates.is_right_pair(self, first: Int, second: Int) -> Bool {
  if @links[first..second].count(link => link == :wrapped) > 1 { return false }
  is_counterpart(@judged[first], @found[second])
    or is_counterpart(@judged[second], @found[first])
    or @is_end_of(first, second)
    or @is_end_of(second, first)
}

fn Dates.is_end_of(self, at: Int, range: Int) -> Bool {
  @spells_out(at - 1, range) or @spells_out(at, range)
}

fn Dates.spells_out(self, at: Int, range: Int) -> Bool {
  require 0 <= range < @found.size

  claim result == @names_both_ends(at, range)

  @links.get(at) is some(:loose)
    and @judged[at] is :paired(_, Extent { first, last: none })
    and @judged.get(at + 1) is some(:paired(_, Extent { first: last, last: none }))
    and @found[range].may_be_whole(Extent { first, last })
}

// Returns a flag if the writer says that this date and the next are one day, and they aren't.
pub fn Dates.mismatch(self, first: Int) -> Flag? {
  require 0 <= first < @found.size

  claim (result is not none) == @begins_wrong_pair(first)
  claim result is none | some(:mismatch(_, _) | :garbled(_))

  second = first + 1
  if @links[first] != :declared or in_one_calendar(@judged[first], @judged[second]) { return none }

  // Either they're each other's partners, or one ends a list and the other begins its twin.
  if @has_later_partner(first) and @has_earlier_partner(second) { return none }
  correction(@judged[first], @found[second]) else correction(@judged[second], @found[first])
}

fn is_counterpart(verdict: Verdict, beside: Mention) -> Bool {
  verdict is :paired(_, counterpart) and beside.may_be_whole(counterpart)
}

// Gives a date's true counterpart, if what's beside it may have been meant as that.
fn correction(verdict: Verdict, beside: Mention) -> Flag? {
  // A date is called another day only if its parts could be read.
  claim if result is some(flag) {
    (flag is :mismatch(_, _)) == (beside.role is not :unclear(_))
  }

  :paired(date, counterpart) = verdict else return none

  // "18 April (18/4)" only says one date twice.
  if beside.role == :bare_figures and beside.may_be(date) { return none }
  may_be_counterpart =
    beside.shapes.is_empty() or beside.shapes.any(shape => shape.calendar != date.calendar)
  if not may_be_counterpart { return none }
  if beside.role is :unclear(_) { :garbled(counterpart) } else { :mismatch(date, counterpart) }
}

fn in_one_calendar(one: Verdict, other: Verdict) -> Bool {
  one is :paired(first, _) and other is :paired(second, _) and first.calendar == second.calendar
}

// If neither date was judged, it's taken on trust that they're in one calendar.
fn may_share_list(one: Verdict, other: Verdict) -> Bool {
  in_one_calendar(one, other) or (one is :unjudged and other is :unjudged)
}
