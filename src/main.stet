// stand-on-end FILE --value COLUMN --group COLUMN [--out FILE] [--across N] [--crown VALUE]
//   [--decimals N]
import cli
import file_details
import io
import system
import ./crown
import ./film
import ./ink
import ./number { Decimals }
import ./ruler
import ./sheet { Columns, Problem, Sheet }
import ./strip { Across }
import ./wording

// A film is known to open up to these sizes. A larger one is still made, with a warning.
const most_hairs = 200_000
const most_heads = 2_000

// Charts a CSV table as a strip of silent film, in SVG. Each group is a child fresh off a slide,
// and each row is a hair whose tip stands at its value.
data Options {
  file: cli.FileOrDash,                 // the table, or - for standard input
  value: Text,                          // the column of numbers
  group: Text,                          // the column to group by
  out: cli.File?,                       // save the film here, and don't print it
  across: Across = 5,                   // the most frames in one length of film
  crown: crown.Choice = crown.at_zero,  // the value at the top of each head, or auto
  decimals: Decimals?,                  // round the readings that the cards quote
}

Options is cli.Cli {
  file as "FILE",
  value as "-v --value COLUMN",
  group as "-g --group COLUMN",
  out as "-o --out",
  crown as "--crown VALUE"
}

table Exit    | code: u8 {
  bad_table   | 1
  bad_request | 2
  lost_output | 3
}

data Failure { exit: Exit, message: Text }

// Why --out is refused.
table Threat | message: Str {
  same_file  | "--out would overwrite the table"
  not_a_film | "--out isn't an earlier film, and may be where the table came from"
}

// The files as they were before the table was read. `source` is none if the table has no file of
// its own.
data Outset { source: io.Stat?, out: io.Stat? }

// The film is all that's ever written, and never to a file that was found to be a threat.
claim never uses files except [files.read, io.save_or_print]

// Files can move while the film is being made, so only a check that comes after that counts.
claim before io.save_or_print(out, _) {
  if out is some(path) {
    film.shoot returned _
      and after film.shoot returned _ { last threat_to_table(out: path) returned none }
  }
}

fn run(options: Options) {
  columns = Columns { value: options.value, group: options.group }
  (input, outset) = read_input(options) catch io.Error(e) {
    fail Failure { exit: :bad_request, message: "{e}" }
  }

  protect_table(options, outset)  // This spares the wait for a film that couldn't be saved.

  sheet = Sheet.read(input, columns) catch problem {
    fail Failure { exit: :bad_table, message: explain(problem) }
  }

  picture = {
    settled = options.crown.settle(sheet)
    film.shoot(sheet, columns, settled, options.across, options.decimals)
  } catch ruler.TooManyDigits(_) {
    message = "with this crown, the ruler would need more than {ruler.most_digits} digits"
    fail Failure { exit: :bad_request, message }
  }

  protect_table(options, outset)
  io.save_or_print(options.out?.path(), add => add(picture)) catch e {
    fail Failure { exit: :lost_output, message: "the film wasn't written: {e}" }
  }

  for warning in warnings(sheet) { io.print_error("stand-on-end: {warning}") }
}

fn warnings(sheet: Sheet) -> List<Text> {
  var found = List<Text>()
  if sheet.unreadable.first() is some(first) {
    count = "{sheet.unreadable.size.with_commas()} of {sheet.row_count.with_noun("row", "rows")}"
    found.push("{count} couldn't be read, starting at line {first.line}")
  }

  if sheet.multiline_rows.first() is some(lines) {
    found.push("{wording.multiline_rows(sheet)}, starting at line {lines.first}")
  }

  if sheet.readable_count() > most_hairs or sheet.groups.size > most_heads {
    found.push("a browser may not open a film of {wording.hairs_on_heads(sheet)}")
  }

  found
}

fn read_input(options: Options) -> (List<u8>, Outset) {
  source = options.file.path()
  outset = Outset {
    source: if source is some(path) { own_file(path) } else { none },
    out: if options.out is some(file) { io.stat(file.path()) } else { none },
  }

  (io.reader_or_stdin(source).read_all(), outset)
}

// A file that's in no folder is only a copy, as a shell makes for a here-document.
fn own_file(path: Path) -> io.Stat? {
  named = try io.stat(path)
  links = file_details.metadata(path, follow: true)?.links else 0
  if named.kind is :file and links > 0 { named } else { none }
}

// Fails if --out could now overwrite the table.
fn protect_table(options: Options, outset: Outset) {
  file = options.out else return
  threat = threat_to_table(file.path(), options.file.path(), outset) catch e {
    fail Failure { exit: :bad_request, message: "{e}" }
  }

  if threat is some(found) { fail Failure { exit: :bad_request, message: found.message } }
}

// `source` is the table's path, or none for standard input.
fn threat_to_table(out: Path, source: Path?, outset: Outset) -> Threat? {
  named = if source is some(path) { io.stat(path) } else { none }
  target = try io.stat(out)
  if named is some(now) and now.is_same_file(target) { return :same_file }

  // Another file can't have become the table unless it and the table's file have both changed.
  is_original = outset.source is some(original) and original.is_same_file(target)
  if outset.source is not none and not is_original {
    if named == outset.source or outset.out == target { return none }
  }

  // A table that was moved to another disk is a new file. And any file may have fed a pipe or
  // standard input, and been changed on the way. Only a film or an empty file can't be the table.
  if target.kind is not :file or target.size == 0 { return none }
  start = io.open(out).read_exact(0, strip.film_start.size)
  if start == strip.film_start.bytes { return none }
  if is_original { :same_file } else { :not_a_film }
}

fn explain(problem: Problem) -> Text {
  match problem {
    :empty => "the table is empty"
    :bad_header(kind) => "the header can't be read: {kind.message()}"
    :repeated_column(name) => "more than one column is called \"{name}\""
    :no_column(name, header) => {
      "no column is called \"{name}\". The columns are: {header.map(each => ink.label(each)).join(", ")}"
    }
  }
}

fn main() -> u8 {
  options = cli.read<Options>("stand-on-end") catch e { return cli.report(e) }
  run(options) catch failure {
    return io.report(failure.exit.code, "stand-on-end: {system.unquoted_line(failure.message)}")
  }

  0
}
