// What the tests expect of whole notes, once they're paired by the sample setup.
import ./pairing { Paired, pair }
import ./sample { team }

pub fn paired(notes: Str) -> Text { pair(notes, team()).text }

pub fn flags(notes: Str) -> List<Text> {
  pair(notes, team()).notices.map(notice => notice.flag.message())
}

// The notes get just the brackets that they show, and no flags.
pub fn expect_settled(notes: Str, more_setup: Str = "") {
  expect pair(notes, team(more_setup)) == Paired { text: notes, notices: [] }
}

// The notes get just the brackets that they show, and flags with these messages.
pub fn expect_flags(notes: Str, messages: [Text]) {
  expect paired(notes) == notes
  expect flags(notes) == messages
}

// The notes get just the brackets that they show, and `count` flags.
pub fn expect_flag_count(notes: Str, count: Int) {
  result = pair(notes, team())
  expect result.text == notes and result.notices.size == count
}

// The same, and each flag asks for the month of a short date.
pub fn expect_month_flags(notes: Str, count: Int) {
  result = pair(notes, team())
  expect result.text == notes and result.notices.size == count
  expect result.notices.all(notice => notice.flag.message().contains("write the month"))
}
