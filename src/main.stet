// stand-on-end FILE --value COLUMN --group COLUMN [--out FILE] [--across N] [--crown VALUE]
//   [--decimals N]
import cli
import io
import system
import ./cell { Decimals }
import ./crown { Choice, at_zero }
import ./film
import ./guard { Guard }
import ./ink
import ./ruler
import ./sheet { Columns, Problem, Sheet }
import ./strip { Across }
import ./wording

// A film is known to open up to these sizes. A larger one is still made, with a warning.
const most_hairs = 200_000
const most_heads = 2_000

// Charts a CSV table as a strip of silent film, in SVG. Each group is a child fresh off a slide,
// and each row is a hair whose tip stands at its value.
data Options {
  file: cli.FileOrDash,            // the table, or - for standard input
  value: Text,                     // the column of numbers
  group: Text,                     // the column to group by
  out: cli.File?,                  // save the film here, and don't print it
  across: Across = 5,              // the most frames in one length of film
  crown_choice: Choice = at_zero,  // the value at the top of each head, or auto
  decimals: Decimals?,             // round the readings that the cards quote
}

Options is cli.Cli {
  file as "FILE",
  value as "-v --value COLUMN",
  group as "-g --group COLUMN",
  out as "-o --out",
  crown_choice as "--crown VALUE"
}

table Exit    | code: u8 {
  bad_table   | 1
  bad_request | 2
  lost_output | 3
}

data Failure { exit: Exit, message: Text }

// The film is all that's ever written, and never to a file that was found to be a threat.
claim never uses files except [files.read, io.save_or_print]

// Files can move while the film is being made, so only a check that comes after that counts.
claim before io.save_or_print(out, _) {
  if out is some(path) {
    film.shoot returned _
      and after film.shoot returned _ { last Guard.threat(out: path) returned none }
  }
}

fn run(options: Options) {
  columns = Columns { value: options.value, group: options.group }
  (table_path, out) = (options.file.path(), options.out?.path())
  guard = Guard.watch(table_path, out) catch e { fail cannot_read(e) }
  input = io.reader_or_stdin(table_path).read_all() catch e { fail cannot_read(e) }
  protect_table(guard, out)  // This spares the wait for a film that couldn't be saved.

  sheet = Sheet.read(input, columns) catch problem {
    fail Failure { exit: :bad_table, message: explain(problem) }
  }

  picture = {
    crown = options.crown_choice.settle(sheet)
    film.shoot(sheet, columns, crown, options.across, options.decimals)
  } catch ruler.TooManyDigits(_) {
    message = "with this crown, the ruler would need more than {ruler.most_digits} digits"
    fail Failure { exit: :bad_request, message }
  }

  protect_table(guard, out)
  io.save_or_print(out, add => add(picture)) catch e {
    fail Failure { exit: :lost_output, message: "the film wasn't written: {e}" }
  }

  for warning in warnings(sheet) { io.print_error("stand-on-end: {warning}") }
}

fn warnings(sheet: Sheet) -> List<Text> {
  var found = List<Text>()
  if sheet.unreadable.first() is some(first) {
    count = "{sheet.unreadable.size.with_commas()} of {sheet.row_count.with_noun("row", "rows")}"
    found.push("{count} couldn't be read, starting at line {first.line}")
  }

  if sheet.multiline_rows.first() is some(lines) {
    found.push("{wording.multiline_rows(sheet)}, starting at line {lines.first}")
  }

  if sheet.readable_count() > most_hairs or sheet.groups.size > most_heads {
    found.push("a browser may not open a film of {wording.hairs_on_heads(sheet)}")
  }

  found
}

// Fails if --out could now overwrite the table.
fn protect_table(guard: Guard, out: Path?) {
  path = out else return
  threat = guard.threat(path) catch e { fail cannot_read(e) }
  if threat is some(found) { fail Failure { exit: :bad_request, message: found.message } }
}

fn cannot_read(error: io.Error) -> Failure { Failure { exit: :bad_request, message: "{error}" } }

fn explain(problem: Problem) -> Text {
  match problem {
    :empty => "the table is empty"
    :bad_header(kind) => "the header can't be read: {kind.message()}"
    :repeated_column(name) => "more than one column is called \"{name}\""
    :no_column(name, header) => {
      "no column is called \"{name}\". The columns are: {header.map(each => ink.label(each)).join(", ")}"
    }
  }
}

fn main() -> u8 {
  options = cli.read<Options>("stand-on-end") catch e { return cli.report(e) }
  run(options) catch failure {
    return io.report(failure.exit.code, "stand-on-end: {system.unquoted_line(failure.message)}")
  }

  0
}
