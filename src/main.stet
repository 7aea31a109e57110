// departures [--json] [--keep ANNOUNCED] FILE
//
// Reads a pilgrimage as JSON, and prints its draft timetable.
import cli
import departures { Announced, Pilgrimage, Timetable }
import io
import system

// Drafts a timetable of departures for pilgrim groups.
data Options {
  file: cli.FileOrDash,  // the pilgrimage as JSON, or - for standard input
  json: Bool,            // print JSON in place of text
  keep: cli.File?,       // keep the trips of this draft, which --json printed
}

Options is cli.Cli { file as "FILE", keep as "--keep ANNOUNCED" }

const exit_bad_input: u8 = 2
const exit_lost_output: u8 = 3

fn report_error(exit_code: u8, message: Str) -> u8 {
  io.report(exit_code, "departures: {system.unquoted_line(message)}")
}

// There are two inputs, so the message has to say which is at fault.
data BadDraft { file: Text, reason: Text }

BadDraft is Shown {
  fn text(self) -> Text { "\"{@file}\" isn't a draft that can be kept: {@reason}" }
}

fn read_announced(file: cli.File) -> Announced {
  source = io.reader(file.path()).read_all()
  Announced.from_json(source) catch e { fail BadDraft { file: file.text(), reason: "{e}" } }
}

fn run(options: Options) -> Text {
  pilgrimage = Pilgrimage.from_json(io.reader_or_stdin(options.file.path()).read_all())
  timetable = if options.keep is some(file) {
    Timetable.redraft(pilgrimage, read_announced(file))
  } else {
    Timetable.draft(pilgrimage)
  }

  if options.json { departures.as_json(timetable) } else { departures.as_text(timetable) }
}

fn main() -> u8 {
  options = cli.read<Options>("departures") catch e { return cli.report(e) }
  output = run(options) catch e { return report_error(exit_bad_input, "{e}") }
  io.with_stdout(add => add(output)) catch e {
    return report_error(exit_lost_output, "the output is incomplete: {e}")
  }

  0
}
