// Finds the dates whose own counterpart is in a span, as in "1 Baisakh (`2024-04-13`)". It's all
// that a span is read for, and comes after the dates are judged, so that it can't sway a reading.
import ./code { Prose, Span }
import ./gaps
import ./mentions { Mention }
import ./own_pairs { Dates }
import ./setup { Setup }
import ./tokens
import ./verdicts { Verdict }

// Returns the end of each date that's in a right pair, once the spans that are just a date count.
pub fn paired_ends(dates: Dates, prose: Prose, setup: Setup) -> Set<Int> {
  var ends = Set<Int>()
  all = with_quoted(dates, prose, setup) else return ends
  for at, date in all.found {
    if all.has_partner(at) { ends.add(date.end) }
  }

  ends
}

// Returns none if no span is just a date.
fn with_quoted(dates: Dates, prose: Prose, setup: Setup) -> Dates? {
  quoted = prose.spans.filter_map(span => (span, try only_date(span, setup)))
  if quoted.is_empty() { return none }

  var text = copy prose.text
  var all = List.filled_by(dates.found.size, at => (dates.found[at], dates.judged[at]))
  for (span, date) in quoted {
    for at, c in span.contents { text[span.start + at] = c }
    all.push((date, :already_paired))
  }

  all.sort_by_int(((date, _)) => date.end)
  found = all.map(((date, _)) => date)
  Dates {
    links: gaps.links(text, found, setup.names),
    found,
    judged: all.map(((_, verdict)) => verdict),
  }
}

// Reads a span that holds one date, and besides that only its weekday and symbols.
fn only_date(span: Span, setup: Setup) -> Mention? {
  [date] = mentions.find(span.contents, setup) else return none
  is_alone = tokens.split(span.contents, setup.names).all(token => {
    date.start <= token.start < date.end or token.kind is :symbol(_) | :name(:weekday(_))
  })

  if not is_alone or date.role != :day { return none }
  Mention { ..date, start: span.start + date.start, end: span.start + date.end }
}
