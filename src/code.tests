// The notes, with an x for each character of code.
fn crossed_out(notes: Str) -> Text {
  (text, _) = hide_spans(hide_blocks(notes.char_list()))
  Text.from_chars(text.map(c => if c == hidden { 'x' } else { c }))
}

test "a block runs to the next bare fence that's as long" {
  (notes, expected) = each(
    ("a\n```sh\nb\n\n```\nc", "a\nxxxxx\nx\n\nxxx\nc"),
    ("      ````\n```\n````a\n ````` \nb", "xxxxxxxxxx\nxxx\nxxxxx\nxxxxxxx\nb"),
    ("```\n```\na\n```\n```", "xxx\nxxx\na\nxxx\nxxx"),
    ("\u{feff}```\r\na\r\n```\r\nb", "\u{feff}xxxx\nxx\nxxxx\nb"),
    ("````\na\n```\nb\n```", "````\na\nxxx\nx\nxxx"),
  )
  expect crossed_out(notes) == expected
}

test "a span runs to its line's next run of the same length" {
  (notes, expected) = each(
    ("`a` b `c`", "`x` b `x`"),
    ("``a ` b ``` c`` d", "``xxxxxxxxxxx`` d"),
    ("```a``` b", "```x``` b"),
    ("`` a `b` c`", "`` a `x` c`"),
    ("`a ``b` c``", "`xxxxx` c``"),
    ("a`s\nb`s", "a`s\nb`s"),
    ("```\n`a`", "```\n`x`"),
  )
  expect crossed_out(notes) == expected
}

test "unclosed backticks and indenting make no code" {
  notes = each("", "```\na", "```\na\n```b", "``\na\n``", "a ```\nb\n```", "```a`\nb\n```", "    a")
  expect crossed_out(notes) == notes
}

// A slow reading of the rules under "Pasted code" in README.md.
fn plainly_crossed_out(notes: Str) -> Text {
  lines = notes.split('\n').list()
  var shown = List<Text>()
  while lines.get(shown.size) is some(line) {
    size = lines_in_block(lines[shown.size..]) else {
      shown.push(with_spans_crossed_out(line))
      continue
    }

    for _ in 0..size { shown.push("x".repeat(lines[shown.size].size)) }
  }

  shown.join("\n")
}

fn lines_in_block(lines: [Str]) -> Int? {
  run = "`".repeat(lines[0].count("`"))
  if run.size < 3 or not lines[0].trim().starts_with(run) { return none }
  last =
    try lines[1..].find_where(line => line.contains(run) and line.trim().chars.all(c => c == '`'))
  last + 2
}

fn with_spans_crossed_out(line: Str) -> Text {
  var runs = line.char_list().chunks_by(c => c == '`').map(run => Text.from_chars(run))
  var first = 0
  while first < runs.size {
    if runs[first].has('`') and runs[first + 1..].find(runs[first]) is some(count) {
      for edit run in runs[first + 1..=first + count] { run = "x".repeat(run.size) }
      first += count + 1
    }

    first += 1
  }

  runs.join("")
}

const scraps: List<Text> = [
  "`", "``", "```", "\n```", "\n```\n", "\n  ````\n", "\n", "\r\n", " ", "a",
]

test "code is found as by a plain reading of its rules" (picks: List<u8>) {
  notes = picks.map(pick => scraps[Int(pick) % scraps.size]).join("")
  expect crossed_out(notes) == plainly_crossed_out(notes)
}
