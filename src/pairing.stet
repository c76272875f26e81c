// Pairs the dates in one file of notes. It takes out every earlier mark and starts afresh, so a
// mark can't go stale or be doubled, and is never taken as evidence.
import ./code
import ./damage
import ./gaps
import ./inference { follows_readings, is_clear, is_faithful, is_only_reading, plausible_readings }
import ./marks { Counterpart, marks_at, writing }
import ./mentions { Mention }
import ./names { Names }
import ./own_pairs { Dates }
import ./prose { Prose }
import ./quoted
import ./setup { Setup }
import ./verdicts { Flag }

pub data Paired { text: Text, notices: List<Notice> }

// A flagged date, and where it is in the writer's own text.
pub data Notice { line: Int, quote: Text, flag: Flag }

// The counterparts are keyed by the position of their date's last character.
data Plan { counterparts: Map<Int, Counterpart> = Map(), notices: List<Notice> = [] }

pub fn pair(notes: Str, setup: Setup) -> Paired {
  spec output = result.text.char_list()
  spec written = marks.remove_marks(notes.char_list())
  spec without_code = Prose.of(code.hide_blocks(written))
  spec text = without_code.text
  spec dates = dates_in(without_code, setup)

  // Only marks come and go.
  claim writing(output) == writing(notes.char_list())

  // Every mark comes just after a date.
  claim every position: Int {
    marks_at(output, position).size == 0
      or any mention in dates.found { mention.role == :day and mention.end == position }
  }

  // None is in a block or a span, or among their backticks.
  claim every at, c in written {
    if c == '`'
        or code.covers(code.blocks_in(written), at)
        or code.covers(code.spans_in(code.hide_blocks(written)), at) {
      marks_at(output, at + 1).size == 0
    }
  }

  // The marks and flags are decided with the blocks hidden.
  spec decided = plan_outside_blocks(code.hide_blocks(written), setup)
  claim result.notices == decided.notices and every position: Int {
    marks_at(output, position) == marks.marks_due(decided.counterparts, written.size, position)
  }

  // A date has one mark at most, which shows the same days as the date's only reading.
  claim every at, mention in dates.found {
    marks_at(output, mention.end).size == 0
      or (marks_at(output, mention.end) is [some(shown)]
        and dates.judged[at] is :paired(date, _)
        and is_faithful(:paired(date, shown), mention, setup.months)
        and is_only_reading(
          date,
          mention,
          plausible_readings(dates.found, dates.links, at, setup),
          setup.months,
        ))
  }

  // It has none if it already has a counterpart, whether right, wrong or damaged.
  claim every at, mention in dates.found {
    if dates.is_in_own_pair(at)
        or (dates.judged[at] is :paired(_, due)
          and damage.flag_for(text, dates.found, at, due, setup.names) is not none) {
      marks_at(output, mention.end).size == 0
    } else if is_clear(
      mention,
      plausible_readings(dates.found, dates.links, at, setup),
      setup.months,
    ) {
      marks_at(output, mention.end).size == 1
    }
  }

  // No date is passed over in silence. A wrong pair's flag is on its first date.
  claim every at, mention in dates.found {
    if mention.needs_counterpart() and marks_at(output, mention.end).size == 0 {
      is_flagged(mention, text, result.notices)
        or dates.is_in_right_pair(at)
        or dates.begins_wrong_pair(at - 1)
    }
  }

  claim every at, mention in dates.found {
    if dates.begins_wrong_pair(at) or (mention.needs_counterpart() and dates.is_misquoted(at)) {
      is_flagged(mention, text, result.notices)
    }
  }

  own_text = marks.remove_marks(notes.char_list())
  plan = plan_outside_blocks(code.hide_blocks(own_text), setup)
  Paired {
    text: Text.from_chars(marks.add_marks(own_text, plan.counterparts)),
    notices: plan.notices,
  }
}

fn plan_outside_blocks(take text: List<Char>, setup: Setup) -> Plan {
  prose = Prose.of(text)
  plan_for(prose.text, dates_in(prose, setup), setup.names)
}

spec fn is_flagged(mention: Mention, text: [Char], notices: [Notice]) -> Bool {
  0 <= mention.start <= mention.end <= text.size and any notice in notices {
    notice.line == mention.line and notice.quote.char_list() == text[mention.start..mention.end]
  }
}

fn dates_in(prose: Prose, setup: Setup) -> Dates {
  claim mentions.are_in_order(result.found, 0, prose.text.size)
  claim mentions.end_outside_code(result.found, prose.text)
  claim every at, mention in result.found {
    is_faithful(result.judged[at], mention, setup.months)
      and follows_readings(
        result.judged[at],
        mention,
        plausible_readings(result.found, result.links, at, setup),
        setup.months,
      )
      and if result.links[at] == :declared { mention.needs_counterpart() }
  }

  var found = mentions.find(prose.text, setup)
  links = gaps.links(prose.text, found, setup.names)
  own_pairs.share_entries(edit found, links)
  var dates = Dates { judged: inference.judge_all(found, links, setup), found, links }
  dates.quoted = quoted.pairs_in(dates, prose, setup)
  dates
}

// The plan does what's due to the date `dates.found[at]`.
spec fn Plan.deals_with(self, text: [Char], dates: Dates, at: Int, names: Names) -> Bool {
  mention = dates.found.get(at) else return false
  if mention.end <= 0 { return false }
  counterpart = @counterparts.get(mention.end - 1)
  if not mention.needs_counterpart() { return counterpart is none }
  if dates.judged[at] is :paired(_, due)
      and not dates.is_in_own_pair(at)
      and damage.flag_for(text, dates.found, at, due, names) is none {
    return counterpart?.days == due
  }

  needs_flag = dates.begins_wrong_pair(at)
    or dates.is_misquoted(at)
    or not (dates.is_in_right_pair(at) or dates.begins_wrong_pair(at - 1))
  counterpart is none and if needs_flag { is_flagged(mention, text, @notices) }
}

fn plan_for(text: [Char], dates: Dates, names: Names) -> Plan {
  proved require mentions.are_in_order(dates.found, 0, text.size)
  proved require every verdict in dates.judged { verdict is :paired(_, _) | :flagged(_) }

  claim every at in 0..dates.found.size { result.deals_with(text, dates, at, names) }
  claim every last, _ in result.counterparts {
    any mention in dates.found { mention.end == last + 1 }
  }

  var plan = Plan {}
  for at, mention in dates.found {
    invariant every done in 0..at { plan.deals_with(text, dates, done, names) }
    invariant every last, _ in plan.counterparts {
      any done in 0..at { dates.found[done].end == last + 1 }
    }

    if not mention.needs_counterpart() { continue }
    match dates.verdict(at) {
      // What's left of a range's mark isn't a wrong pair.
      :flagged(:mismatch(_, _)) if damage.has_range_mark(text, dates.found, at) =>
        plan.flag(text, mention, :damaged_mark)
      :already_paired => if damage.flag_in_pair(
        text,
        dates.found,
        at,
        dates.judged[at],
        dates.links[at],
        names,
      ) is some(flag) {
        plan.flag(text, mention, flag)
      }
      :paired(_, due) if damage.flag_for(text, dates.found, at, due, names) is some(flag) =>
        plan.flag(text, mention, flag)
      :paired(_, days) => plan.counterparts[mention.end - 1] = Counterpart {
        days,
        digits: mention.digits,
      }
      :flagged(flag) => plan.flag(text, mention, flag)
      :unjudged => panic("every date outside code is judged")
    }
  }

  plan
}

fn Plan.flag(edit self, text: [Char], mention: Mention, flag: Flag) {
  quote = Text.from_chars(text[mention.start..mention.end])
  @notices.push(Notice {
    line: mention.line,
    quote,
    flag: if mention.is_short { flag.for_short_date() } else { flag },
  })
}

// Whatever marks the notes had, right, stale or doubled, the result is the same.
pub proof fn earlier_marks_are_ignored(notes: Str, other: Str, setup: Setup) {
  require writing(notes.char_list()) == writing(other.char_list())

  claim if pair(notes, setup) returns first {
    if pair(other, setup) returns second { second == first }
  }
}

pub proof fn second_run_changes_nothing(notes: Str, setup: Setup) {
  claim if pair(notes, setup) returns first {
    if pair(first.text, setup) returns second { second == first }
  }
}

// Notes that differ only in the characters on their blocks' lines get the same marks and flags.
pub proof fn blocks_are_ignored(notes: Str, other: Str, setup: Setup) {
  require code.hide_blocks(marks.remove_marks(notes.char_list()))
    == code.hide_blocks(marks.remove_marks(other.char_list()))

  claim if pair(notes, setup) returns first {
    if pair(other, setup) returns second {
      second.notices == first.notices and every position: Int {
        marks_at(second.text.char_list(), position) == marks_at(first.text.char_list(), position)
      }
    }
  }
}
