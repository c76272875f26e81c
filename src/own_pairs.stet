// Finds the pairs that the writer made, such as "1 Baisakh 2081 (13 April 2024)". Neither date gets
// another counterpart, and they're flagged if they aren't the same day.
import ./calendar { Date }
import ./mentions { Mention }
import ./names { Names }
import ./tokens
import ./verdicts { Verdict }

// How a date is joined to the next one.
pub type Link =
  | declared  // A bracket, a slash or an equals sign says that they're the same day.
  | loose     // They're side by side, so they're a pair if they are the same day.
  | apart

// Returns the link from each date to the next.
pub fn links(text: [Char], found: [Mention], names: Names) -> List<Link> {
  List.filled_by(found.size, at => {
    next = found.get(at + 1) else return Link.apart
    if found[at].role is :period(_) or next.role is :period(_) { return :apart }
    link_of(text[found[at].end..next.start], names)
  })
}

fn link_of(gap: [Char], names: Names) -> Link {
  line_breaks = gap.count(c => c == '\n')
  if line_breaks > 1 { return :apart }
  has_no_prose = tokens.split(gap, names)
    .all(token => token.kind is :symbol(_) | :name(:weekday(_) | :era(_) | :that_is))
  if not has_no_prose { return :apart }

  opens_bracket = gap.count(c => c is '(' | '[') > gap.count(c => c is ')' | ']')
  if opens_bracket or (line_breaks == 0 and gap.any(c => c is '/' | '=')) { return :declared }
  if line_breaks == 0 { :loose } else { :apart }
}

// In "1 Baisakh (13 April 2024)", it's the second date that gives the entry its year.
pub fn share_entries(edit found: [Mention], links: [Link]) {
  for at, link in links {
    if link == :declared and found[at].is_entry and not found[at].has_year() {
      found[at + 1].is_entry = true
    }
  }
}

// Replaces the verdicts on the dates that are already paired.
pub fn overrule(edit verdicts: [Verdict], found: [Mention], links: [Link]) {
  for at, link in links {
    if link == :apart or verdicts[at] == :already_paired { continue }
    forward = compare(verdicts[at], found[at + 1])
    backward = compare(verdicts[at + 1], found[at])
    if forward == :same_day or backward == :same_day {
      for edit verdict in verdicts[at..at + 2] {
        if verdict is not :flagged(:wrong_weekday(_)) { verdict = :already_paired }
      }
    } else if link == :declared and not in_one_calendar(verdicts[at], verdicts[at + 1]) {
      if (forward, backward) is (:differs(date, counterpart), _)
          | (_, :differs(date, counterpart)) {
        verdicts[at] = :flagged(:mismatch(date, counterpart))
        verdicts[at + 1] = :already_paired
      }
    }
  }
}

type Comparison = same_day | differs(date: Date, counterpart: Date) | unrelated

// Compares what the writer put beside a date with its true counterpart.
fn compare(verdict: Verdict, beside: Mention) -> Comparison {
  :paired(date, counterpart) = verdict else return :unrelated
  if beside.shapes.any(shape => shape.in_year(counterpart.year) == counterpart) { return :same_day }
  may_be_counterpart =
    beside.shapes.is_empty() or beside.shapes.any(shape => shape.calendar != date.calendar)
  if may_be_counterpart { :differs(date, counterpart) } else { :unrelated }
}

fn in_one_calendar(one: Verdict, other: Verdict) -> Bool {
  one is :paired(first, _) and other is :paired(second, _) and first.calendar == second.calendar
}
