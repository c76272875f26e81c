// datepair --setup FILE [NOTES]
// datepair --setup FILE --write NOTES...
import cli
import io
import ./pairing { Notice }
import ./setup { Problem, Setup }

// Adds the matching Nepali or Gregorian date beside each date in field notes.
data Options {
  setup: cli.File,  // the month lengths, the matching day and the spellings
  write: Bool,      // change the files in place, and print only the flags
  notes: List<cli.File>,
}
  where write or notes.size <= 1, "several files need --write",
    not write or notes.size >= 1, "--write needs a file"

Options is cli.Cli {
  setup as "-s --setup FILE", write as "-w --write", notes as "NOTES"
}

const all_paired: u8 = 0
const some_flagged: u8 = 1
const failed: u8 = 2

// A file is only ever replaced whole, by a call that takes turns with other runs.
claim never uses files except [files.read, io.update]

fn main() -> u8 {
  options = cli.read<Options>("datepair") catch e { return cli.report(e) }
  run(options) catch e {
    match e {
      io.Error(error) => report_error(error)
      Problem(problem) => {
        report_problem(options.setup.text(), problem)
        failed
      }
    }
  }
}

fn run(options: Options) -> u8 {
  claim if not options.write { io.update never called }

  team = setup.parse(io.read_text(options.setup.path()))
  for warning in team.warnings { report_problem(options.setup.text(), warning) }
  if not options.write { return print_paired(options.notes.first(), team) }

  var status = all_paired
  for file in options.notes {
    outcome = rewrite(file, options.setup, team) catch e { report_error(e) }
    status = max(status, outcome)
  }

  status
}

type NotText {}

fn rewrite(file: cli.File, setup_file: cli.File, team: Setup) -> u8 {
  // Unless the file is skipped, each of its flags is reported.
  claim if succeeds and result != failed {
    not pairing.pair called
      or (last pairing.pair returned paired
        and io.print_error.calls.size == paired.notices.size
        and (result == all_paired) == paired.notices.is_empty())
  }

  claim before report_notices(_, reported) {
    last pairing.pair returned paired and reported == paired.notices
  }

  // A pattern such as *.txt may well take in the setup.
  if io.is_same_file(file.path(), setup_file.path()) {
    io.print_error("datepair: {file.text()}: skipped, since it's the setup")
    return all_paired
  }

  var notices = List<Notice>()
  io.update(file.path(), saved => {
    claim if succeeds {
      saved is some(bytes)
        and bytes.utf8() is some(notes)
        and result == pairing.pair(notes, team).text.bytes
    }

    contents = saved else fail io.error(file.path(), :missing)
    paired = pairing.pair(as_text(contents) else fail NotText {}, team)
    notices = paired.notices
    paired.text.into_bytes()
  }) catch NotText(_) {
    return report_not_text(file.text())
  }

  report_notices(file.text(), notices)
}

fn print_paired(file: cli.File?, team: Setup) -> u8 {
  // It pairs all that it read, prints that and nothing else, and reports each flag.
  claim before pairing.pair(given, _) {
    last io.Reader.read_all returned input and given.bytes == input
  }

  claim before io.write_stdout(printed) {
    last pairing.pair returned paired and printed == paired.text.bytes
  }

  claim if succeeds and result != failed {
    io.write_stdout.calls.size == 1
      and last pairing.pair returned paired
      and io.print_error.calls.size == paired.notices.size
      and (result == all_paired) == paired.notices.is_empty()
  }

  name = file?.text() else "standard input"
  contents = io.reader_or_stdin(file?.path()).read_all()
  notes = as_text(contents) else return report_not_text(name)
  paired = pairing.pair(notes, team)
  io.write_stdout(paired.text)
  report_notices(name, paired.notices)
}

// English in UTF-16 can pass for UTF-8 with zero bytes, and would seem to have no dates.
fn as_text(contents: [u8]) -> Str? {
  if contents.has(0) { none } else { contents.utf8() }
}

fn report_not_text(name: Str) -> u8 {
  io.print_error("datepair: {name}: isn't UTF-8 text")
  failed
}

fn report_notices(name: Str, notices: [Notice]) -> u8 {
  claim io.print_error.calls.size == notices.size
  claim result == if notices.is_empty() { 0 } else { 1 }

  for notice in notices {
    io.print_error("{name}:{notice.line}: \"{notice.quote}\": {notice.flag.message()}")
  }

  if notices.is_empty() { all_paired } else { some_flagged }
}

fn report_problem(name: Str, problem: Problem) {
  place = if problem.line is some(line) { "{name}:{line}" } else { "{name}" }
  io.print_error("datepair: {place}: {problem.message}")
}

fn report_error(error: io.Error) -> u8 {
  io.print_error("datepair: {error.unquoted()}")
  failed
}
