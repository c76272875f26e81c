// Years elsewhere in a date's sentence.
import sim
import ./checks { expect_flag_count, expect_flags, expect_settled, flags }
import ./digits { is_digit }

test "a year in a date's sentence is a rival, though the sentence is long or wraps" {
  sentence = each(
    "In 2022 the flood\ncame on 12 April.",
    "Last year the flood\ncame on 12 April.",
    "Last year it came on\n12 April.",
    "In 2022 Dr. Rai came on 12 April.",
    "In 2022 Ward No. 4 was flooded on 12 April.",
    "In 2022, according to the headman and the two teachers whom we met at the school that "
      + "morning, the flood came on 12 April.",
    "२०७९ को बाढी बैशाख १२ गते आयो।",
    "२०७९ सालमा ठूलो बाढी\nबैशाख १२ गते आयो।",
  )
  notes = "## 10 April 2024 [BS=2080-12-28]\n{sentence}\n## 11 April 2024 [BS=2080-12-29]"
  expect_flag_count(notes, 1)
}

test "a year in another sentence, item or entry is no rival" {
  expect_settled("""
    7 April 2024 [BS=2080-12-25] saw a tank built in 2022 by the ward
    8 April [BS=2080-12-26] rain
    Met the nurse who came in 2022 from Jumla
    9 April [BS=2080-12-27]: rain
    ## 10 April 2024 [BS=2080-12-28]
    The well was dug in 2022.
    We see it on 12 April [BS=2080-12-30].
    - tap built in 2022
    - to be checked on 13 April [BS=2081-01-01]

    The school opened in 2022

    We go there on 14 April [BS=2081-01-02].
    """)
}

const parts_of_a_sentence: List<Text> = [
  "the flood",
  "said Dr. Rai",
  "with Mr. and Mrs. Oli",
  "at ward no. 4 here",
  "for Rs. 500 each",
  "ठूलो बाढी",
  "like so, at 10:30",
  "as told on 9 April 2024 at tea",
  "by `a.b`",
  "with all the mud and stones that the river had brought down from the high pastures that night",
]

type Parts = List<u8> where it.size <= 8
type Width = Int where 1 <= it <= 120

// Breaks the lines at about `width` bytes. No number begins one, and the date is never alone on
// one, since those would be entries or titles.
fn wrapped(sentence: Str, width: Int, line_break: Str) -> Text {
  var text = "", used = 0
  for word in sentence.words() {
    breaks = used >= width and word is not "April" | "came" and not word.chars.any(is_digit)
    if used > 0 {
      text += if breaks { line_break } else { " " }
    }

    used = (if breaks { 0 } else { used }) + word.size
    text += word
  }

  text
}

test "however a sentence is wrapped, a year anywhere in it holds up its date, and no other" (
  picks: Parts,
  width: Width,
  is_year_first: Bool,
) {
  middle = picks.map(pick => parts_of_a_sentence[Int(pick) % parts_of_a_sentence.size]).join(" ")
  (year, agrees) = sim.one_of([
    ("in 2022", false),
    ("२०७९ को", false),
    ("२०७९ सालमा", false),
    ("last year", false),
    ("in 2024", true),
  ])
  (date, mark) = sim.one_of([
    ("12 April", " [BS=2080-12-30]"),
    ("बैशाख १२ गते", " [AD=२०२४-०४-२४]"),
    ("५ गते", " [AD=२०२४-०४-१७]"),
  ])
  (first, last) = if is_year_first { (year, "on @") } else { ("on @", year) }
  (lead, line_break) = sim.one_of([("", "\n"), ("", "\r\n"), ("- ", "\n  ")])
  sentence = lead + wrapped("So {first} came {middle} water {last}.", width, line_break)
  notes = "## 10 April 2024 [BS=2080-12-28]\n{sentence}\n## 25 April [BS=2081-01-13]"
    .replace("@", if agrees { date + mark } else { date })
    .replace("9 April 2024", "9 April 2024 [BS=2080-12-27]")
  expect_flag_count(notes, if agrees { 0 } else { 1 })
}

test "no sentence runs across what parts its lines" {
  layout = each(
    "!.\n?",
    "!\n \n?",
    "!\n```\n```\n?",
    "## !\n?",
    "!\n## 11 April [BS=2080-12-29] ?",
    "| ! |\n?",
    "!\n| ? |",
    "!\n- ?",
    "!\n12. ?",
    "> !\n>\n> ?",
    "> - !\n> - ?",
    "! here\n11 April [BS=2080-12-29]: ?",
    "10 April [BS=2080-12-28] rain ! here\n11 April [BS=2080-12-29] rain ?",
  )
  (year, date) = (each("dug in 2022", "well dug last year"), "on 12 April [BS=2080-12-30]")
  (above, below) = each((year, date), (date, year))
  expect_settled(
    "## 10 April 2024 [BS=2080-12-28]\n" + layout.replace("!", above).replace("?", below)
  )
}

test "a year that agrees only settles a date in prose if the nearest on each side does" {
  entry = "## 10 April 2024 [BS=2080-12-28]\n"
  expect_settled(entry + "In 2022 it was dry,\nbut in 2024 it rained on 12 April [BS=2080-12-30].")
  notes = entry + each(
    "In 2022 the flood came on 12 April,\nbut in 2024 none came.",
    "In 2024 we heard that\nin 2022 the flood came on 12 April.",
    "# 2024 field season\nIn 2022 the flood came on\n12 April.",
  )
  expect_flags(notes, ["could be 2024-04-12 AD or 2022-04-12 AD"])
}

test "a sentence may end at a wrapped year, or at the dot of a month" {
  sentence = each("It came on 12 April, back in\n2022. We fled.", "In 2022 it came about\n12 Apr.")
  expect flags("## 10 April 2024\n{sentence}") == ["could be 2024-04-12 AD or 2022-04-12 AD"]
}

test "a full stop ends a sentence, straight after a date or above one" {
  lines = each(
    "We came on @.\nThe well was dug in 2022.",
    "We came.\n@ saw the well dug in 2022.",
    "In 2022 he said no. We came on @.",
  )
  expect_settled("10 April 2024 [BS=2080-12-28]\n" + lines.replace("@", "12 April [BS=2080-12-30]"))
}

test "a colon parts a date from a later year, but not from an earlier one" {
  entry = "## 10 April 2024 [BS=2080-12-28]\n"
  expect_settled(entry + "## 28 April [BS=2081-01-16] to 3 May [BS=2081-01-21]: well dug in 2019")
  expect flags(entry + "In 2022 it went so:\nthe flood came on 12 April.").size == 1
}
