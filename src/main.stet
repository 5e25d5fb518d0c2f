// stand-on-end FILE --value COLUMN --group COLUMN [--out FILE] [--across N]
import cli
import io
import system
import ./film
import ./ink
import ./sheet { Columns, Problem, Sheet }
import ./strip { Across }

// Charts a CSV table as a strip of silent film, in SVG. Each group is a child fresh off a slide,
// and each row is a hair whose tip stands at its value.
data Options {
  file: cli.FileOrDash,  // the table, or - for standard input
  value: Text,           // the column of numbers
  group: Text,           // the column to group by
  out: cli.File?,        // save the film here, and don't print it
  across: Across = 5,    // the most frames in one length of film
}

Options is cli.Cli {
  file as "FILE", value as "-v --value COLUMN", group as "-g --group COLUMN", out as "-o --out"
}

table Exit    | code: u8 {
  bad_table   | 1
  bad_request | 2
  lost_output | 3
}

data Failure { exit: Exit, message: Text }

// The film is all that's ever written, and never to a file that was found to hold the table.
claim never uses files except [files.read, io.save_or_print]

claim before io.save_or_print(out, _) {
  if out is some(path) { last holds_the_table(out: path) returned false }
}

fn run(options: Options) {
  columns = Columns { value: options.value, group: options.group }
  input = read_input(options) catch io.Error(e) {
    fail Failure { exit: :bad_request, message: "{e}" }
  }

  sheet = Sheet.read(input, columns) catch problem {
    fail Failure { exit: :bad_table, message: explain(problem) }
  }

  picture = film.shoot(sheet, columns, options.across)
  io.save_or_print(options.out?.path(), add => add(picture)) catch e {
    fail Failure { exit: :lost_output, message: "the film wasn't written: {e}" }
  }

  if sheet.unreadable.first() is some(first) {
    count = "{sheet.unreadable.size.with_commas()} of {sheet.row_count.with_noun("row", "rows")}"
    io.print_error("stand-on-end: {count} couldn't be read, starting at line {first.line}")
  }
}

// Returns the table, unless --out would overwrite it.
fn read_input(options: Options) -> List<u8> {
  (input, source) = read_source(options.file)
  if options.out is some(file) and holds_the_table(file.path(), input, source) {
    fail Failure { exit: :bad_request, message: "--out would overwrite the table" }
  }

  input
}

// Returns the table's bytes, and what they were read from, if that's known.
fn read_source(file: cli.FileOrDash) -> (List<u8>, io.Stat?) {
  if file.path() is some(path) { return (io.reader(path).read_all(), io.stat(path)) }

  // After `< file`, standard input is a file that --out could name too.
  redirected = io.open_stdin() else return (io.read_stdin(), none)
  (redirected.read_all(), redirected.stat())
}

fn holds_the_table(out: Path, input: [u8], source: io.Stat?) -> Bool {
  target = io.stat(out) else return false
  if source is some(known) and known.is_same_file(target) { return true }
  if source?.kind == :file or target.kind is not :file { return false }

  // A pipe doesn't say which file fed it, and may carry only some of the rows. The header tells.
  header = first_line(input) else return false
  var has_header = false
  io.reader(out).each_line(line => if line == header { has_header = true })
  has_header
}

// Returns the first line that isn't empty, as `each_line` would give it.
fn first_line(input: [u8]) -> [u8]? {
  for piece in (input.strip_prefix("\u{feff}") else input).split('\n') {
    line = piece.strip_suffix("\r") else piece
    if not line.is_empty() { return line }
  }

  none
}

fn explain(problem: Problem) -> Text {
  match problem {
    :empty => "the table is empty"
    :bad_header(kind) => "the header can't be read: {kind.message()}"
    :repeated_column(name) => "more than one column is called \"{name}\""
    :no_column(name, header) => {
      "no column is called \"{name}\". The columns are: {header.map(each => ink.label(each)).join(", ")}"
    }
  }
}

fn main() -> u8 {
  options = cli.read<Options>("stand-on-end") catch e { return cli.report(e) }
  run(options) catch failure {
    return io.report(failure.exit.code, "stand-on-end: {system.unquoted_line(failure.message)}")
  }

  0
}
