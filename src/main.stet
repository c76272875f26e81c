// datepair --setup FILE [NOTES]
import cli
import io
import ./pairing { Notice }
import ./setup { Problem, Setup }

// Adds the matching Nepali or Gregorian date beside each date in field notes.
data Options {
  setup: cli.File,  // the month lengths, the matching day and the spellings
  notes: cli.File?,
}

Options is cli.Cli { setup as "-s --setup FILE", notes as "NOTES" }

const all_paired: u8 = 0
const some_flagged: u8 = 1
const failed: u8 = 2

fn main() -> u8 {
  options = cli.read<Options>("datepair") catch e { return cli.report(e) }
  run(options) catch e {
    match e {
      Problem(problem) => report_problem(options.setup.text(), problem)
      io.Error(error) => report_error(error)
    }

    failed
  }
}

fn run(options: Options) -> u8 {
  team = setup.parse(io.read_text(options.setup.path()))
  for warning in team.warnings { report_problem(options.setup.text(), warning) }
  print_paired(options.notes, team)
}

fn print_paired(file: cli.File?, team: Setup) -> u8 {
  name = file?.text() else "standard input"
  contents = io.reader_or_stdin(file?.path()).read_all()
  notes = as_text(contents) else return report_not_text(name)
  paired = pairing.pair(notes, team)
  io.write_stdout(paired.text)
  report_notices(name, paired.notices)
}

// English in UTF-16 can pass for UTF-8 with zero bytes, and would seem to have no dates.
fn as_text(contents: [u8]) -> Str? {
  if contents.has(0) { none } else { contents.utf8() }
}

fn report_not_text(name: Str) -> u8 {
  io.print_error("datepair: {name}: isn't UTF-8 text")
  failed
}

fn report_notices(name: Str, notices: [Notice]) -> u8 {
  for notice in notices {
    io.print_error("{name}:{notice.line}: \"{notice.quote}\": {notice.flag.message()}")
  }

  if notices.is_empty() { all_paired } else { some_flagged }
}

fn report_problem(name: Str, problem: Problem) {
  place = if problem.line is some(line) { "{name}:{line}" } else { "{name}" }
  io.print_error("datepair: {place}: {problem.message}")
}

fn report_error(error: io.Error) { io.print_error("datepair: {error.unquoted()}") }
