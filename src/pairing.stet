// Pairs the dates in one file of notes. It takes out every earlier mark and starts afresh, so a
// mark can't go stale or be doubled, and is never taken as evidence.
import ./damage
import ./gaps
import ./inference
import ./marks { Counterpart, writing }
import ./mentions { Mention }
import ./own_pairs { Dates }
import ./setup { Setup }
import ./verdicts { Flag }

pub data Paired { text: Text, notices: List<Notice> }

// A flagged date, and where it is in the writer's own text.
pub data Notice { line: Int, quote: Text, flag: Flag }

// The counterparts are keyed by the position of their date's last character.
data Plan { counterparts: Map<Int, Counterpart> = Map(), notices: List<Notice> = [] }

pub fn pair(notes: Str, setup: Setup) -> Paired {
  claim writing(result.text.char_list()) == writing(notes.char_list())

  own_text = marks.remove_marks(notes.char_list())
  plan = plan_for(own_text, setup)
  Paired {
    text: Text.from_chars(marks.add_marks(own_text, plan.counterparts)),
    notices: plan.notices,
  }
}

fn plan_for(text: [Char], setup: Setup) -> Plan {
  var found = mentions.find(text, setup)
  links = gaps.links(text, found, setup.names)
  own_pairs.share_entries(edit found, links)
  dates = Dates { judged: inference.judge_all(found, setup), found, links }

  var plan = Plan {}
  for at, mention in dates.found {
    if not mention.needs_counterpart() { continue }
    match dates.verdict(at) {
      :already_paired => {}
      :paired(_, _) if damage.flag_for(text, dates.found, at) is some(flag) =>
        plan.flag(text, mention, flag)
      :paired(_, date) => plan.counterparts[mention.end - 1] = Counterpart {
        date,
        digits: mention.digits,
      }
      :flagged(flag) => plan.flag(text, mention, flag)
    }
  }

  plan
}

fn Plan.flag(edit self, text: [Char], mention: Mention, flag: Flag) {
  quote = Text.from_chars(text[mention.start..mention.end])
  @notices.push(Notice { line: mention.line, quote, flag })
}

// Whatever marks the notes had, right, stale or doubled, the result is the same.
pub proof fn earlier_marks_are_ignored(notes: Str, other: Str, setup: Setup) {
  require writing(notes.char_list()) == writing(other.char_list())

  claim if pair(notes, setup) returns first {
    if pair(other, setup) returns second { second == first }
  }
}

pub proof fn second_run_changes_nothing(notes: Str, setup: Setup) {
  claim if pair(notes, setup) returns first {
    if pair(first.text, setup) returns second { second == first }
  }
}
