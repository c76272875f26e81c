// Brackets that were edited out of shape.
import ./checks { expect_flags, flags, paired }
import ./pairing { pair }
import ./sample { team }

test "a damaged counterpart doesn't get another beside it" {
  notes = "13 April 2024 " + each("[BS=2081-01-]", "[BS=")
  expect_flags(notes, ["its counterpart is damaged; delete that to get a new one"])
}

test "a damaged counterpart is found anywhere before the next date or line" {
  notes = "15 April 2024"
    + each(", Monday ", "** ", " at 10:30, with 1/2 ", " (as in May 2023) ", ", Monday\r\n  ")
    + each("[BS=2081-01-]", "[bs = 2081-01-]", `\[BS=2081-01-\]`)
  expect_flags(notes, ["its counterpart is damaged; delete that to get a new one"])
}

test "a damaged counterpart doesn't hold up another date" {
  notes = each(
    "14 April 2024 [BS=2081-01-02], 15 April [BS=2081-01-]",
    "14 April 2024 [BS=2081-01-02]\nrain [BS=2081-01-]",
    "14 April 2024 [BS=\n15 April [BS=2081-01-03]",
    "14 April 2024 [BS=] 15 April [BS=2081-01-03]",
    "14 April 2024 [BS=2081-01-02] [D=24]",
  )
  expect paired(notes) == notes
}

test "a date inside a damaged counterpart doesn't get one of its own" {
  notes = "13 April 2024 [AD=2024-4-14]"
  expect_flags(notes, [
    "its counterpart is damaged; delete that to get a new one",
    "it's inside a damaged counterpart; delete that",
  ])
}

test "whichever character a counterpart loses, no other is added" {
  known = team()
  (date, mark) = each(("15 April 2024", "[BS=2081-01-03]"), ("२०८१ बैशाख ३ गते", "[AD=२०२४-०४-१५]"))
  lead = date + each(" ", ", Monday ", " was the day that we all set out ")
  whole = mark.char_list()
  for lost in 0..whole.size {
    notes = lead + Text.from_chars(whole[..lost]) + Text.from_chars(whole[lost + 1..])
    expect pair(notes, known).text == notes
  }
}

test "whichever character a range's counterpart loses, no other is added" {
  known = team()
  whole = "[BS=2080-12-30..2081-01-03]".char_list()
  days = each("12-15", "12-16", "11-15", "12", "15", "20")
  lead = "{days} April 2024" + each(" ", " was the day that we all set out ")
  for lost in 0..whole.size {
    notes = lead + Text.from_chars(whole[..lost]) + Text.from_chars(whole[lost + 1..])
    result = pair(notes, known)
    expect result.text == notes

    // Like a day's, it's let be if it still reads as the right counterpart.
    if days != "12-15" or whole[lost] is '1'..='9' | '-' { expect not result.notices.is_empty() }
  }
}

expect flags("12-15 April 2024 [BS=2080-12-30..2081-01-]")
  == ["its counterpart is damaged; delete that to get a new one"]
