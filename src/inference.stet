// Works out which readings of each date are plausible, and so what its verdict is.
import ./calendar { Table }
import ./mentions { Mention }
import ./readings { span_of_table }
import ./setup { Setup }
import ./verdicts { Verdict }

pub fn judge_all(found: [Mention], setup: Setup) -> List<Verdict> {
  found.map(mention => judge(mention, setup.months))
}

fn judge(mention: Mention, months: Table) -> Verdict {
  if mention.role is :unclear(doubt) { return :flagged(:unclear(doubt)) }
  if mention.shapes.is_empty() { return :flagged(:no_such_day) }
  if not mention.has_year() { return :flagged(:no_year) }

  plausible = readings.within(span_of_table(months), mention, months)
  if plausible.is_empty() { return :flagged(:outside_table) }
  verdicts.decide(plausible, mention.weekday, months)
}
