// What holds of any notes. The tests of each subject are beside the code for it.
import sim
import ./almanac { DateForm, Joiner, Style, days_in_table }
import ./checks { expect_flag_count, expect_flags, expect_settled, flags, paired }
import ./sample { team }

test "a counterpart follows its date, in the same digits" {
  expect paired("\u{feff}Sat 13 April 2024, rain\r\n२०८१ साल जेठ १ गते।")
    == "\u{feff}Sat 13 April 2024 [BS=2081-01-01], rain\r\n२०८१ साल जेठ १ गते [AD=२०२४-०५-१४]।"
  expect paired("1 Baisakh '81") == "1 Baisakh '81 [AD=2024-04-13]"
}

test "a month with no day is neither paired nor flagged" {
  notes = each("April 2024", "April 1990")
  expect_settled(notes)
}

test "a counterpart is corrected when its date changes" {
  expect paired("14 April 2024 [BS=2081-01-01]") == "14 April 2024 [BS=2081-01-02]"
  expect paired("2 Baisakh 2081 [BS=2081-01-01]") == "2 Baisakh 2081 [AD=2024-04-14]"
  expect paired("14 April [BS=2081-01-02] 2023") == "14 April 2023 [BS=2080-01-01]"
}

test "a counterpart goes when its date is deleted or can't be converted" {
  expect paired("left [BS=2081-01-01] early") == "left early"
  expect paired("13 April 2042 [BS=2081-01-01]") == "13 April 2042"
}

test "a date keeps just one counterpart" {
  expect paired("13 April 2024[BS=2081-01-01] [BS=2081-01-01]") == "13 April 2024 [BS=2081-01-01]"
  expect paired("13 April 2024\n[BS=2081-01-01] rain") == "13 April 2024 [BS=2081-01-01]\n rain"
}

test "a date that can't be converted is flagged and left alone" {
  (notes, message) = each(
    ("13 April 2021", "outside the table"),
    ("14 April 2027", "outside the table"),
    ("32 Chait 2077", "outside the table"),
    ("1 Baisakh 2084", "outside the table"),
    ("32 Baisakh 2081", "there's no such day"),
    ("29 Feb 2023", "there's no such day"),
    ("45 April 2024", "there's no such day"),
    ("13 April", "no entry is near enough to tell the year"),
    ("Sunday 13 April 2024", "the weekday doesn't fit: 2024-04-13 AD is a Saturday"),
    ("Away 12/13 April 2024", "a range of days; write each date in full"),
    ("15-12 April 2024", "its second day isn't later; write the month of each"),
    ("12 to 12 April 2024", "its second day isn't later; write the month of each"),
    ("29-31 April 2024", "there's no such day"),
    ("29-45 April 2024", "there's no such day"),
    ("12-15 April 2021", "outside the table"),
    ("12-15 April 2027", "outside the table"),
  )
  expect_flags(notes, [message])
}

test "a spelling that two months share has two readings" {
  result = pair("1 Ash 2081", team("bs 3 = Ash\nbs 6 = Ash"))
  expect result.text == "1 Ash 2081"
  expect result.notices[0].flag.message() == "could be 2081-03-01 BS or 2081-06-01 BS"
}

const scraps = "13|4|१५|32|0|24|०८१|2024|2081|1960|9999|April|Apr.|may|बैशाख|जेठमा|Sat|BS|A.D.|th|गते"
  + "|साल|of|in|to|m|rain|last year|2081-01-01|03/04/24|15/4|13 April|1 Baisakh 2081|April 2024"
  + "|i.e.|or|English|date|was|18.04.24|[BS=2081-01-]|Aprl|AM|on|jpg|*|_|:"
  + "|12-15|१-३|गतेदेखि|देखि|सम्म|तारिख|महिना|सावन|Day|।|..|[BS=2080-12-30..2081-01-03]"
  + "|,|.|-|/|'|(|)|[|]|=|#|\n|\n|[BS=2081-01-01]|[AD=|\n```\n|`|``"

test "any jumble of the parts of dates keeps its text, and is stable" (picks: List<(u8, Bool)>) {
  choices = scraps.split('|').list()
  var notes = ""
  for (pick, is_spaced) in picks {
    notes += choices[Int(pick) % choices.size]
    if is_spaced { notes += " " }
  }

  once = paired(notes)
  expect marks.remove_marks(once.char_list()) == marks.remove_marks(notes.char_list())
  expect paired(once) == once
}

test "every day of the table gets its counterpart" {
  style = Style { is_nepali: each(true, false), is_devanagari: false, layout: :day_first }
  known = team()
  for offset in 0..days_in_table {
    date = style.date(offset)
    expect pair(date, known) == Paired { text: date + style.mark(offset), notices: [] }
  }
}

// What a date already has beside it.
type Beside = nothing | stale_mark | damaged_mark | own(Joiner, DateForm, is_right: Bool)
data Entry { day: u16, style: Style, is_in_prose: Bool, beside: Beside }

test "whatever its neighbors, a full date ends up with one counterpart or a flag" (
  entries: List<Entry>,
) {
  var notes = "", expected = "", flagged = List<(Int, Text)>()
  for entry in entries {
    offset = Int(entry.day) % (days_in_table - 1)
    date = entry.style.date(offset)
    rest = match entry.beside {
      :nothing => ""
      :stale_mark => entry.style.mark(offset + 1)
      :damaged_mark => " at dawn [BS=20"
      :own(joiner, layout, is_right) => {
        other = Style { ..entry.style, is_nepali: not entry.style.is_nepali, layout }
        joiner.opening + other.date(if is_right { offset } else { offset + 1 }) + joiner.closing
      }
    }

    if entry.beside is :damaged_mark | :own(_, _, false) {
      flagged.push((notes.count("\n") + 1, date))
    }

    lead = if entry.is_in_prose { "We left on " } else { "## " }
    new_rest = if entry.beside is :nothing | :stale_mark { entry.style.mark(offset) } else { rest }
    notes += "{lead}{date}{rest}: rain\n"
    expected += "{lead}{date}{new_rest}: rain\n"
  }

  result = pair(notes, team())
  expect result.text == expected
  expect result.notices.map(notice => (notice.line, notice.quote)) == flagged
}

expect flags("**13 April 2024**, Sunday")
  == ["the weekday doesn't fit: 2024-04-13 AD is a Saturday"]

test "dates beyond a step back lose their counterparts, and the flag names both years" {
  notes = "## 10 April 2024 [BS=2080-12-28]\nThe road closed on 15 March [BS=2080-12-02].\n"
    + "## 11 April [BS=2080-12-29]\n## 4 April [BS=2080-12-22]\n"
    + "## 27 March\nWe leave on 30 March.\n## 28 March\n"
  expect paired(notes.replace("27 March", "27 March [BS=2080-12-14]")) == notes
  expect flags(notes) == [27, 30, 28].map(day => "could be 2024-03-{day} AD or 2025-03-{day} AD")
}

test "entries above the first written year are flagged across a step back" {
  notes = "## 10 April\n## 11 April\n## 15 March 2025 [BS=2081-12-02]\n"
    + "## 20 February [BS=2081-11-08]\n## 5 January 2025 [BS=2081-09-21]\n"
  expect_flags(notes, [10, 11].map(day => "could be 2025-04-{day} AD or 2024-04-{day} AD"))
}

test "a weekday gives next year's visit its counterparts" {
  notes = "## 10 April 2024 [BS=2080-12-28]\n## 11 April [BS=2080-12-29]\n"
    + "## Saturday 15 March [BS=2081-12-02]\n## चैत ३ गते [AD=२०२५-०३-१६]\n"
  expect_settled(notes)
}

test "a deadline keeps its counterpart, and doesn't move the rest of the diary" {
  notes = "## 10 April 2024 [BS=2080-12-28]\nDeadlines:\n\n"
    + "- 3 March 2025 [BS=2081-11-19]: permit expires\n\n## 11 April\nRain.\n\n## 12 April\n"
  expect paired(notes) == notes
  expect flags(notes)[0] == "could be 2025-04-11 AD or 2024-04-11 AD"
}

test "a weekday brings the diary back from a deadline on a wrapped line" {
  notes = "10 April 2024 [BS=2080-12-28]\nThe warden said that the permit expires\n"
    + "3 March 2025 [BS=2081-11-19] unless we renew it.\n\n"
    + "Thursday 11 April [BS=2080-12-29]\nRain.\n\n12 April [BS=2080-12-30]\n"
  expect_settled(notes)
}

test "a jump ahead in a heading, or directly under an entry, carries its year on" {
  notes = "10 May 2023 [BS=2080-01-27]: rain\n8 May 2024 [BS=2081-01-26]: back again\n"
    + "9 May [BS=2081-01-27]: rain\nWe went home.\n"
    + "## 3 March 2025 [BS=2081-11-19]\nSnow.\n## 11 April [BS=2081-12-29]\n"
  expect_settled(notes)
}

test "a long diary whose year is only in prose is flagged with both years" {
  notes = "Our permit is dated 1 April 2024 [BS=2080-12-19].\n## 12 April\n## 20 June\n"
    + "## 1 September\n## 15 November\n## 10 January\n## 3 March\n"
  expect_flag_count(notes, 6)
  expect flags(notes)[0] == "could be 2023-04-12 AD or 2024-04-12 AD"
  expect flags(notes)[5] == "could be 2024-03-03 AD or 2025-03-03 AD"
}

test "an old log in a block gets no brackets, and holds up no entry" {
  expect_settled("""
    ## 10 April 2024 [BS=2080-12-28]
    The old logger held:
    ```text
    2021-06-01 00:00 flow 3.2
    2023-06-01 00:10 flow 3.1
    ```
    Back on 20 June [BS=2081-03-06].

    ## 11 April [BS=2080-12-29]

    ## ३० गते [AD=२०२४-०४-१२]
    """)
}

test "a flag below a block has its own line's number" {
  expect pair("```\n3 March 1950\n\n```\n3 March 1960", team()).notices
    == [Notice { line: 5, quote: "3 March 1960", flag: :outside_table }]
}

test "a block ends a sentence, and a date under it may be a deadline" {
  block = "\n```\nflow\n```\n"
  expect_settled("## 12 Baisakh 2081 [AD=2024-04-24]\nचैतको लग:{block}बैठक १५ गते [AD=२०२४-०४-२७]।")
  expect flags("10 April 2024{block}3 March 2025: permit expires\n\n11 April")
    == ["could be 2025-04-11 AD or 2024-04-11 AD"]
}

test "a block doesn't hide a garbled counterpart or a year on the line above" {
  notes =
    "10 April 2024 [BS=2080-12-28]\n" + each("6 Baisakh = 18.4", "12 April - 2022") + "\n```\n```"
  expect_flag_count(notes, 1)
}

// The scraps that `picks` choose, but for any backticks.
fn jumble(picks: [u8]) -> Text {
  choices = scraps.split('|').list()
  picks.map(pick => choices[Int(pick) % choices.size]).join(" ").replace("`", "")
}

// Each of these looks across the end of its line, where @ is a block.
const places_for_a_block: List<Text> = [
  "@",
  "\n## 10 April 2024@## 11 April\n",
  "\n10 April 2024@3 March 2025\n\n11 April\n",
  "\n## 10 April 2024\nWe left on 12 April,@and on 13 April\n",
  "\n## 10 April 2024\nIt came in 2022, on@12 April\n",
  "\n## 12 Baisakh 2081\nबैठक १४ गते@असारमा र १५ गते\n",
  "\n1 Baisakh 2081 (@13 April 2024)\n",
  "\n16 July 2024@(1 Sawan)\n",
]

test "what's inside a block changes nothing outside it" (
  above: List<u8>,
  inside: List<u8>,
  below: List<u8>,
) {
  known = team()
  empty = "\n```\n```\n"
  full = Text.from_chars(marks.remove_marks("\n```{jumble(inside)}\n```\n".char_list()))
  for place in places_for_a_block {
    notes = jumble(above) + place + jumble(below)
    (one, other) = (pair(notes.replace("@", empty), known), pair(notes.replace("@", full), known))
    expect other.text == one.text.replace(empty, full)
    expect other.notices.map(notice => (notice.quote, notice.flag))
      == one.notices.map(notice => (notice.quote, notice.flag))
  }
}

test "a date in a span gets no bracket" {
  expect_settled("""
    ## 10 April 2024 [BS=2080-12-28]
    Ran `export --since 2024-04-01` on 11 April [BS=2080-12-29], then `tag "12-15 April"` and `tag "३० गते"`.
    बैठक ३० गते [AD=२०२४-०४-१२]।
    """)
}

test "nothing in code is flagged, gives a year or is a heading" {
  expect_settled("""
    ## 1 Baisakh 2081 [AD=2024-04-13]
    The form refuses `03/09/2024`, `3 March 1960` and `31 April 2024`.
    Ran `report --year 2023` on 14 April [BS=2081-01-02].

    ```
    # Jeth 2081
    ```

    ## ३ गते [AD=२०२४-०४-१५]
    """)
}

test "backticks that are never closed hide nothing, and nor does indenting" {
  expect_settled("""
    ## 10 April 2024 [BS=2080-12-28]
    The porter`s pay is due on 12 April [BS=2080-12-30].
    On 13 April [BS=2081-01-01] the cook`s is due.

        Indented, we left on 14 April [BS=2081-01-02].

    ```
    never closed

    ## 15 April [BS=2081-01-03]
    Ran `export 2024-04-15` again.
    """)
}

test "code may hold other runs of backticks" {
  expect_settled("""
    ## 10 April 2024 [BS=2080-12-28]
    - The template:
      ````
      ```
      3 May 2025
      ```
      4 May 2025
      `````
    Typed ``echo ` 5 May 2025`` on 11 April [BS=2080-12-29].
    ```6 May 2025``` was typed on 12 April [BS=2080-12-30].
    Ran `a` on 13 April [BS=2081-01-01] and then `b`.
    We found 12 `bad` April rows.
    ```
    7 May 2025
    ```
    """)
}

test "a span begins no entry, and lends a date no part" {
  line = each(
    "`3 March 2022` @",
    "## `2022-03-03` @",
    "`# 2022`\n@",
    "# Report `2022`\n@",
    "`2022`\n@",
    "@ `2022`",
    "@ `-` 2022",
    "@ to `15 April 2022`",
    "Ran `in 2022, last year` on @",
    "`Sunday` @",
    "Sunday ` ` @",
    "@: ran `grep [BS= notes`",
    "@: 30 `,` Chait rows",
    "@\nTagged `12`-`15 April`, 12 ` ` April and २८ `x` गते",
    "@\n`ls` 3 March 2022 [BS=2078-11-19]",
    "@\nSat 13 [BS=2081-01-01] `ls`",
  )
  expect_settled(
    "## 10 April 2024 [BS=2080-12-28]\n{line}\n## 14 April [BS=2081-01-02]".replace(
      "@",
      "12 April [BS=2080-12-30]",
    )
  )
}

test "a bracket that an earlier run put in code is removed" {
  notes = each("`export @`", "```\nexport @\n```")
  expect paired(notes.replace("@", "2024-04-13 [BS=2081-01-01]"))
    == notes.replace("@", "2024-04-13")
}

test "a bracket that the writer typed stays, with no counterpart or flag" {
  typed = """
    [BS=2081-01-01] New year fair.

    ## 10 April 2024 [BS=2080-12-28]
    Ran `grep -F '[BS=2081-01-01]' notes` twice.
    The tool writes `[AD=2024-04-13]` or "[AD=२०२४-०४-१३]" after dates.

    [BS=2080-12-30..2081-01-03] Porters away.

    """
  stale = "## 11 April [BS=2080-12-01]\nRan `export 2024-04-01 [BS=2080-12-19]` again.\n"
    + "We came yesterday [BS=2080-12-28] at noon.\nWe leave on 12 April\n[BS=2080-12-01] at dawn."
  fresh = "## 11 April [BS=2080-12-29]\nRan `export 2024-04-01` again.\n"
    + "We came yesterday at noon.\nWe leave on 12 April [BS=2080-12-30]\n at dawn."
  expect pair(typed + stale, team()) == Paired { text: typed + fresh, notices: [] }
}

// Places in prose for a bracket, which is !, and whether each makes it the writer's.
const places_for_a_bracket: List<(Text, Bool)> = [
  (" `!`", true),
  (" `grep '!'`", true),
  (" \"!\"", true),
  (" “!”", true),
  (" ‘!’", true),
  (" «!»", true),
  ("\n\n!", true),
  ("\r\n \t\r\n!", true),
  ("\n```\n\n!\n```\n", true),
  ("!", false),
  (" !", false),
  (" (!)", false),
  ("\" !!", false),
  ("\n!\n!", false),
  ("\n\n !", false),
  ("\n\n- !", false),
  (" `grep !`", false),
  ("\n```\n!\n```\n", false),
]

const brackets: List<Text> = [
  "[BS=2081-01-01]", "[AD=२०२२-०४-१३]", "[BS=2080-12-30..2081-01-03]", "[AD=1960-13-45]",
]

test "wherever brackets stand, just the writer's are left, and hold up no date" (
  picks: List<(u8, u8)>,
) {
  opening = sim.one_of(["", "\u{feff}", " \n"]) + sim.one_of(brackets)
  var notes = "{opening}\n## 10 April 2024 [BS=2080-12-28]\nRain", expected = copy notes
  for (place, form) in picks {
    (layout, is_own) = places_for_a_bracket[Int(place) % places_for_a_bracket.size]
    line = layout + " typed by 12 April [BS=2080-12-30] or so"
    typed = line.replace("!", brackets[Int(form) % brackets.size])
    notes += typed
    expected += if is_own { typed } else { line.replace(" !", "").replace("!", "") }
  }

  expect pair(notes, team()) == Paired { text: expected, notices: [] }
}

test "prose after an old date that begins a line is flagged with both years" {
  notes = """
    ## 10 April 2024 [BS=2080-12-28]
    12 April 2022 [BS=2078-12-29] was the day of the flood. We go there on 15 April.
    ## 11 April 2024 [BS=2080-12-29]
    - 3 March 2022 [BS=2078-11-19]: well dug

    Back on 20 April.
    ## १ बैशाख २०८१ [AD=२०२४-०४-१३]
    २०७९ बैशाख १२ गते [AD=२०२२-०४-२५] बाढी आएको थियो।
    हामी ५ गते फर्कन्छौं।
    """
  expect_flags(notes, [
    "could be 2022-04-15 AD or 2024-04-15 AD",
    "could be 2022-04-20 AD or 2024-04-20 AD",
    "could be 2079-01-05 BS or 2081-01-05 BS; write the month",
  ])
}

test "a weekday settles prose after an old date, and an old heading needs none" {
  expect_settled("""
    ## 11 April 2024 [BS=2080-12-29]
    - 12 April 2022 [BS=2078-12-29]: flood

    We go there on Monday 15 April [BS=2081-01-03].
    ## 20 April 2024 [BS=2081-01-08]
    ## 12 April 2022 [BS=2078-12-29]
    We go there on 15 April [BS=2079-01-02].
    """)
}
