// What's passed over in notes: blocks, spans and the brackets that the writer typed.
import sim
import ./checks { expect_flag_count, expect_settled, flags, paired }
import ./pairing { Notice, Paired, pair }
import ./sample { team }

test "an old log in a block gets no brackets, and holds up no entry" {
  expect_settled("""
    ## 10 April 2024 [BS=2080-12-28]
    The old logger held:
    ```text
    2021-06-01 00:00 flow 3.2
    2023-06-01 00:10 flow 3.1
    ```
    Back on 20 June [BS=2081-03-06].

    ## 11 April [BS=2080-12-29]

    ## ३० गते [AD=२०२४-०४-१२]
    """)
}

test "a flag below a block has its own line's number" {
  expect pair("```\n3 March 1950\n\n```\n3 March 1960", team()).notices
    == [Notice { line: 5, quote: "3 March 1960", flag: :outside_table }]
}

test "a block ends a sentence, and a date under it may be a deadline" {
  block = "\n```\nflow\n```\n"
  expect_settled("## 12 Baisakh 2081 [AD=2024-04-24]\nचैतको लग:{block}बैठक १५ गते [AD=२०२४-०४-२७]।")
  expect flags("10 April 2024{block}3 March 2025: permit expires\n\n11 April")
    == ["could be 2025-04-11 AD or 2024-04-11 AD"]
}

test "a block doesn't hide a garbled counterpart or a year on the line above" {
  notes =
    "10 April 2024 [BS=2080-12-28]\n" + each("6 Baisakh = 18.4", "12 April - 2022") + "\n```\n```"
  expect_flag_count(notes, 1)
}

test "a date in a span gets no bracket" {
  expect_settled("""
    ## 10 April 2024 [BS=2080-12-28]
    Ran `export --since 2024-04-01` on 11 April [BS=2080-12-29], then `tag "12-15 April"` and `tag "३० गते"`.
    बैठक ३० गते [AD=२०२४-०४-१२]।
    """)
}

test "nothing in code is flagged, gives a year or is a heading" {
  expect_settled("""
    ## 1 Baisakh 2081 [AD=2024-04-13]
    The form refuses `03/09/2024`, `3 March 1960` and `31 April 2024`.
    Ran `report --year 2023` on 14 April [BS=2081-01-02].

    ```
    # Jeth 2081
    ```

    ## ३ गते [AD=२०२४-०४-१५]
    """)
}

test "backticks that are never closed hide nothing, and nor does indenting" {
  expect_settled("""
    ## 10 April 2024 [BS=2080-12-28]
    The porter`s pay is due on 12 April [BS=2080-12-30].
    On 13 April [BS=2081-01-01] the cook`s is due.

        Indented, we left on 14 April [BS=2081-01-02].

    ```
    never closed

    ## 15 April [BS=2081-01-03]
    Ran `export 2024-04-15` again.
    """)
}

test "code may hold other runs of backticks" {
  expect_settled("""
    ## 10 April 2024 [BS=2080-12-28]
    - The template:
      ````
      ```
      3 May 2025
      ```
      4 May 2025
      `````
    Typed ``echo ` 5 May 2025`` on 11 April [BS=2080-12-29].
    ```6 May 2025``` was typed on 12 April [BS=2080-12-30].
    Ran `a` on 13 April [BS=2081-01-01] and then `b`.
    We found 12 `bad` April rows.
    ```
    7 May 2025
    ```
    """)
}

test "a span begins no entry, and lends a date no part" {
  line = each(
    "`3 March 2022` @",
    "## `2022-03-03` @",
    "`# 2022`\n@",
    "# Report `2022`\n@",
    "`2022`\n@",
    "@ `2022`",
    "@ `-` 2022",
    "@ to `15 April 2022`",
    "Ran `in 2022, last year` on @",
    "`Sunday` @",
    "Sunday ` ` @",
    "@: ran `grep [BS= notes`",
    "@: 30 `,` Chait rows",
    "@\nTagged `12`-`15 April`, 12 ` ` April and २८ `x` गते",
    "@\n`ls` 3 March 2022 [BS=2078-11-19]",
    "@\nSat 13 [BS=2081-01-01] `ls`",
  )
  expect_settled(
    "## 10 April 2024 [BS=2080-12-28]\n{line}\n## 14 April [BS=2081-01-02]".replace(
      "@",
      "12 April [BS=2080-12-30]",
    )
  )
}

test "a bracket that an earlier run put in code is removed" {
  notes = each("`export @`", "```\nexport @\n```")
  expect paired(notes.replace("@", "2024-04-13 [BS=2081-01-01]"))
    == notes.replace("@", "2024-04-13")
}

test "a bracket that the writer typed stays, with no counterpart or flag" {
  typed = """
    [BS=2081-01-01] New year fair.

    ## 10 April 2024 [BS=2080-12-28]
    Ran `grep -F '[BS=2081-01-01]' notes` twice.
    The tool writes `[AD=2024-04-13]` or "[AD=२०२४-०४-१३]" after dates.

    [BS=2080-12-30..2081-01-03] Porters away.

    """
  stale = "## 11 April [BS=2080-12-01]\nRan `export 2024-04-01 [BS=2080-12-19]` again.\n"
    + "We came yesterday [BS=2080-12-28] at noon.\nWe leave on 12 April\n[BS=2080-12-01] at dawn."
  fresh = "## 11 April [BS=2080-12-29]\nRan `export 2024-04-01` again.\n"
    + "We came yesterday at noon.\nWe leave on 12 April [BS=2080-12-30]\n at dawn."
  expect pair(typed + stale, team()) == Paired { text: typed + fresh, notices: [] }
}

// Places in prose for a bracket, which is !, and whether each makes it the writer's.
const places_for_a_bracket: List<(Text, Bool)> = [
  (" `!`", true),
  (" `grep '!'`", true),
  (" \"!\"", true),
  (" “!”", true),
  (" ‘!’", true),
  (" «!»", true),
  ("\n\n!", true),
  ("\r\n \t\r\n!", true),
  ("\n```\n\n!\n```\n", true),
  ("!", false),
  (" !", false),
  (" (!)", false),
  ("\" !!", false),
  ("\n!\n!", false),
  ("\n\n !", false),
  ("\n\n- !", false),
  (" `grep !`", false),
  ("\n```\n!\n```\n", false),
]

const brackets: List<Text> = [
  "[BS=2081-01-01]", "[AD=२०२२-०४-१३]", "[BS=2080-12-30..2081-01-03]", "[AD=1960-13-45]",
]

test "wherever brackets stand, just the writer's are left, and hold up no date" (
  picks: List<(u8, u8)>,
) {
  opening = sim.one_of(["", "\u{feff}", " \n"]) + sim.one_of(brackets)
  var notes = "{opening}\n## 10 April 2024 [BS=2080-12-28]\nRain", expected = copy notes
  for (place, form) in picks {
    (layout, is_own) = places_for_a_bracket[Int(place) % places_for_a_bracket.size]
    line = layout + " typed by 12 April [BS=2080-12-30] or so"
    typed = line.replace("!", brackets[Int(form) % brackets.size])
    notes += typed
    expected += if is_own { typed } else { line.replace(" !", "").replace("!", "") }
  }

  expect pair(notes, team()) == Paired { text: expected, notices: [] }
}
