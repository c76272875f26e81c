// Finds the dates whose own counterpart is in a span, as in "1 Baisakh (`2024-04-13`)", or is a
// mark that the writer typed. It's all that those are read for, and comes after the dates are
// judged, so that it can't sway a reading.
import ./calendar { Extent, Table }
import ./code { CodeSpan, hidden }
import ./context { Context }
import ./gaps
import ./marks { Mark, is_quote }
import ./mentions { Mention }
import ./own_pairs { Dates, QuotedPair }
import ./prose { Prose }
import ./setup { Setup }
import ./stretches { Stretch, line_number, lines_of }
import ./tokens
import ./verdicts { Flag, Verdict }

// A date in a span or a mark, which is listed among the others so that the same rules pair it.
data Quoted { date: Mention, verdict: Verdict }

// The result is keyed by the end of each date.
pub fn pairs_in(dates: Dates, prose: Prose, setup: Setup) -> Map<Int, QuotedPair> {
  spans = prose.spans.filter_map(span => (span, try only_date(span, setup)))
  if spans.is_empty() and prose.own_marks.is_empty() { return Map() }

  text = with_shown(prose, spans.map(((span, _)) => span))
  lines = lines_of(text).list()
  var quoted = spans.map(((span, date)) => Quoted.in_span(date, span, lines))
  for mark in prose.own_marks {
    // A mark that's further into a span is only part of a command.
    if text.get(mark.start - 1) != hidden { quoted.push(Quoted.of_mark(mark, lines, setup.months)) }
  }

  var pairs = pairs_with(quoted, dates, text, setup)
  for mark in prose.own_marks {
    if pair_before(mark, dates, text) is some((end, pair)) { pairs[end] = pair }
  }

  pairs
}

// `date` was found in the span's contents alone, so this moves it to its place in the notes.
fn Quoted.in_span(date: Mention, span: CodeSpan, lines: [Stretch]) -> Quoted {
  (start, end) = (span.start + date.start, span.start + date.end)
  Quoted {
    date: Mention { ..date, line: line_number(start, lines), start, end },
    verdict: :unjudged,
  }
}

// A mark's range may cross into another month, which no shape can, so its verdict gives its days.
fn Quoted.of_mark(mark: Mark, lines: [Stretch], months: Table) -> Quoted {
  Mark { start, end, .. } = mark
  Quoted {
    date: Mention { line: line_number(start, lines), start, end, role: :day, shapes: [] },
    verdict: converted(mark, months) else :flagged(:outside_table),
  }
}

fn converted(mark: Mark, months: Table) -> Verdict? {
  days = try mark.days
  last = if days.last is some(date) { some(try months.counterpart(date)) } else { none }
  :paired(days.first, Extent { first: try months.counterpart(days.first), last })
}

fn pairs_with(quoted: [Quoted], dates: Dates, text: [Char], setup: Setup) -> Map<Int, QuotedPair> {
  all = with_quoted(dates, quoted, text, setup)
  quoted_ends = Set.of(quoted.map(each => each.date.end))
  var pairs = Map<Int, QuotedPair>()
  for alone, date in dates.found {
    at = all.found.partition_point(other => other.end < date.end)
    if misquote(at, all, quoted_ends) is some(flag) {
      pairs[date.end] = :wrong(flag)
    } else if all.has_partner(at) {
      pairs[date.end] = :right
    } else if all.is_in_paired_list(at) and dates.verdict(alone) is :paired(day, due) {
      pairs[date.end] = :wrong(:mismatch(day, due))
    }
  }

  pairs
}

// Returns a flag if the writer says that a quoted date beside this one is the same day, and it
// isn't.
fn misquote(at: Int, all: Dates, quoted_ends: Set<Int>) -> Flag? {
  for other in [at + 1, at - 1] {
    beside = all.found.get(other) else continue

    // "13 April (`2024-04-13`)" only says one date twice.
    is_repeated = all.judged[at] is :paired(date, _) and beside.may_be(date)
    if quoted_ends.has(beside.end)
        and not is_repeated
        and all.mismatch(min(at, other)) is some(flag) {
      return flag
    }
  }

  none
}

// Shows what's in these spans, and any quote marks that open the others.
fn with_shown(prose: Prose, spans: [CodeSpan]) -> List<Char> {
  var text = copy prose.text
  for span in spans {
    for at, c in span.contents { text[span.start + at] = c }
  }

  for span in prose.spans {
    for at, c in span.contents {
      if not is_quote(c) { break }
      text[span.start + at] = c
    }
  }

  text
}

fn with_quoted(dates: Dates, quoted: [Quoted], text: [Char], setup: Setup) -> Dates {
  var all = List.filled_by(dates.found.size, at => (dates.found[at], dates.judged[at]))
  for each in quoted { all.push((each.date, each.verdict)) }
  all.sort_by_int(((date, _)) => date.end)
  found = all.map(((date, _)) => date)
  Dates {
    links: gaps.links(text, found, setup.names),
    found,
    judged: all.map(((_, verdict)) => verdict),
  }
}

// A date straight before a mark gains no other, whatever that says. But if it ends the line above,
// and is another day, it may have nothing to do with the mark.
fn pair_before(mark: Mark, dates: Dates, text: [Char]) -> (Int, QuotedPair)? {
  end = 1 + try text[..mark.start].find_last_where(
    c => not (c.is_space() or is_quote(c) or c is '*' | '_')
  )
  at = dates.found.partition_point(date => date.end < end)
  if dates.found.get(at)?.end != end { return none }
  :paired(_, due) = dates.judged[at] else return none
  match text[end..mark.start].count(c => c == '\n') {
    0 | 1 if mark.days == due => (end, :right)
    0 => (end, :wrong(:garbled(due)))
    else => none
  }
}

// Reads a span that holds one date, and besides that only its weekday and symbols.
fn only_date(span: CodeSpan, setup: Setup) -> Mention? {
  [date] = mentions.find(span.contents, setup) else return none
  is_alone = tokens.split(span.contents, setup.names).all(token => {
    date.start <= token.start < date.end or token.kind is :symbol(_) | :name(:weekday(_))
  })

  if not is_alone or date.role != :day { return none }

  // A year in figures tells its calendar.
  plausible = Context {}.plausible(date, setup)
  shapes = date.shapes.filter(
    shape => plausible.is_empty()
      or plausible.any(reading => reading.date.calendar == shape.calendar)
  )
  Mention { ..date, shapes }
}
