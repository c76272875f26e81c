// These tests run the real main on a simulated machine.
import server/scenarios {
  CommandResult, check_all_or_nothing, check_concurrent, read_file, read_file_bytes, run_command,
  write_file,
}
import ./sample { setup_file }

const notes = "13 April 2024: set out\n"
const paired_notes = "13 April 2024 [BS=2081-01-01]: set out\n"

fn with_tool(scene: fn()) {
  scenarios.run(main, autostart: false, files: [("notes", notes)], () => {
    write_file("team", setup_file)
    scene()
  })
}

fn refusal(message: Str) -> CommandResult {
  CommandResult { exit_code: 2, stderr: "datepair: {message}\n" }
}

test "prints the paired notes of a file or of standard input" with scenarios {
  with_tool(() => {
    expect run_command("--setup team notes") == CommandResult { stdout: paired_notes }
    expect run_command("-s team", input: notes) == CommandResult { stdout: paired_notes }
    expect run_command("-s team", input: "") == CommandResult {}
    expect read_file("notes") == notes
  })
}

test "a flagged date is reported, and the rest are paired" with scenarios {
  with_tool(() => {
    expect run_command("-s team", input: notes + "Born 3 March 1990") == CommandResult {
      exit_code: 1,
      stdout: paired_notes + "Born 3 March 1990",
      stderr: "standard input:2: \"3 March 1990\": outside the table\n",
    }
  })
}

const readme: [u8] = embed "../README.md"
const sample_notes: [u8] = embed "../example/notes.md"

test "README.md shows what's printed for the sample notes" with scenarios {
  with_tool(() => {
    write_file("notes.md", sample_notes)
    result = run_command("--setup team notes.md")
    shown = readme.utf8_lossy().replace("\n    ", "\n").replace("example/", "")
    expect result.exit_code == 1
    expect shown.contains(":\n\n{result.stdout}\n") and shown.contains(":\n\n{result.stderr}\n")
  })
}

test "input that can't be used is refused" with scenarios {
  with_tool(() => {
    expect run_command("-s team missing") == refusal("missing: no such file or folder")
    expect run_command("-s missing notes") == refusal("missing: no such file or folder")
    expect run_command("-s notes team") == refusal("notes:1: expected a setting with an = in it")
    expect run_command("-s team", input: [0xff]) == refusal("standard input: isn't UTF-8 text")
    expect run_command("-s team", input: ['1', 0]) == refusal("standard input: isn't UTF-8 text")
  })
}

test "a reach of more than 180 days is refused" with scenarios {
  with_tool(() => {
    write_file("team", "reach = 181\n" + setup_file.utf8_lossy())
    expect run_command("-s team notes") == refusal("team:1: the reach is from 1 to 180 days")
  })
}

test "a warning about the table doesn't stop the work" with scenarios {
  with_tool(() => {
    write_file("team", setup_file.utf8_lossy().replace("2078 = 31", "2078 = 30"))
    expect run_command("-s team notes") == CommandResult {
      stdout: paired_notes,
      stderr: "datepair: team:4: warning: the year 2078 has 364 days, so check its months\n",
    }
  })
}

test "--write pairs each file by itself, and corrects it after an edit" with scenarios {
  with_tool(() => {
    write_file("more", "14 April")
    expect run_command("-s team --write notes more") == CommandResult {
      exit_code: 1,
      stderr: "more:1: \"14 April\": no entry is near enough to tell the year\n",
    }

    expect read_file("notes") == paired_notes and read_file("more") == "14 April"

    write_file("notes", paired_notes.replace("13", "15"))
    expect run_command("-s team -w notes") == CommandResult {}
    expect read_file("notes") == "15 April 2024 [BS=2081-01-03]: set out\n"
  })
}

test "--write leaves alone what it can't use, and goes on" with scenarios {
  with_tool(() => {
    write_file("photo", [0xff, 0xd8])
    expect run_command("-s team -w missing photo team notes") == refusal("""
      missing: no such file or folder
      datepair: photo: isn't UTF-8 text
      datepair: team: skipped, since it's the setup
      """)
    expect read_file("missing") is none and read_file("notes") == paired_notes
    expect read_file_bytes("photo") is some([0xff, 0xd8])
    expect read_file("team") == setup_file.utf8_lossy()
  })
}

test "the files have to suit the mode" with scenarios {
  with_tool(() => {
    (arguments, message) =
      each(("-w", "--write needs a file"), ("a b", "several files need --write"))
    result = run_command("-s team {arguments}")
    expect result.exit_code == 2 and result.stderr.contains(message)
  })
}

test "whatever fails, the notes are the old ones or the new ones" with scenarios {
  with_tool(() => check_all_or_nothing("-s team -w notes"))
}

test "two runs at once act as if one ran after the other" with scenarios {
  second = each("-s team -w notes", "-s team notes")
  with_tool(() => check_concurrent("-s team -w notes", second))
}
