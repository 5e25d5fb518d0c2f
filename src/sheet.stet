// Reads a CSV table, and sorts each of its rows into a group or into the unreadable ones.
import csv
import unicode
import ./cell { Cell }

// The names of the two columns that are charted.
pub data Columns { value: Text, group: Text }

pub data Row { cell: Cell, line: Int }

// Why a row is unreadable.
pub table Flaw | credit: Str {
  no_value     | "with no value"
  not_a_number | "with no number to be read"
  cell_count   | "with too many or too few cells"
  bad_csv      | "with a stray quote or line end"
  not_utf8     | "not written in UTF-8"
}

pub data Unreadable { flaw: Flaw, line: Int }

// The first and the last line that a row takes up.
pub data Lines { first: Int, last: Int }

// Why a whole table can't be charted.
pub type Problem =
  | empty
  | bad_header(csv.ErrorKind)
  | no_column(name: Text, header: List<Text>)
  | repeated_column(name: Text)

pub type Sheet {
  pub readonly row_count: Int = 0,
  pub readonly groups: Map<Text, List<Row>> = Map(),  // in the order that they first appear
  pub readonly unreadable: List<Unreadable> = [],
  pub readonly multiline_rows: List<Lines> = [],  // readable or not, and the header too
}
  // Each row that was read is in one group, or is counted as unreadable.
  claim @row_count == @groups.values().sum(rows => rows.size) + @unreadable.size

// Where the charted columns are in a row.
data Layout { value: Size, group: Size, width: Size } where value < width and group < width

const separators: List<csv.Separator> = [',', ';', '\t', '|']

// How much of a table is looked at to guess which separator it uses.
const separator_sample_bytes = 1 << 16

pub fn Sheet.read(input: [u8], columns: Columns) -> Sheet uses nothing {
  var sheet = Sheet {}, layout: Layout? = none
  each_record(input, find_separator(input, columns), (lines, cells, error) => {
    if lines.last > lines.first { sheet.multiline_rows.push(lines) }
    if layout is not some(known) {
      if error is some(kind) { fail Problem.bad_header(kind) }
      layout = find_layout(cells, columns)
    } else if error is some(kind) {
      sheet.set_aside(if kind is :invalid_utf8 { :not_utf8 } else { :bad_csv }, lines.first)
    } else {
      sheet.add(cells, known, lines.first)
    }
  })

  if layout is none { fail Problem.empty }
  sheet
}

pub fn Sheet.readable_count(self) -> Int { @row_count - @unreadable.size }

// The header decides, so that no damaged row can change how the others are read. If no separator
// gives it both columns, a guess makes for the most helpful complaint.
fn find_separator(input: [u8], columns: Columns) -> csv.Separator {
  text = input.utf8_lossy()
  for separator in separators {
    var reader = csv.reader(text, separator)
    has_header = reader.next() catch _ { continue }
    if not has_header { break }
    _ = find_layout(reader.row, columns) catch _ { continue }
    return separator
  }

  csv.guess_separator(text.first_bytes(separator_sample_bytes))
}

// Passes on each record's lines, its cells, and what's wrong with it, if anything.
fn each_record<E>(
  input: [u8],
  separator: csv.Separator,
  handle: fn(Lines, [Text], csv.ErrorKind?) fails E,
) {
  var reader = csv.line_reader(separator), rest = input

  // A quote that's never closed then costs its own line, and not all the rows after it.
  (reader.reread_after_error, reader.max_row_bytes) = (true, input.size)
  loop {
    step = if reader.reread_next() is some(again) {
      again
    } else if not rest.is_empty() {
      end = if rest.find('\n') is some(at) { at + 1 } else { rest.size }
      line = rest[..end]
      rest = rest[end..]
      reader.add_line(line)
    } else if reader.is_mid_row() {
      reader.end()
    } else {
      break
    }

    match step {
      :row => handle(lines_of_row(reader), reader.row, none)
      :invalid(kind) => handle(lines_of_row(reader), [], kind)
      :need_input => {}
    }
  }
}

// An unreadable row has no cells, so the lines are counted in what the row was read from.
fn lines_of_row(reader: csv.LineReader) -> Lines {
  raw = reader.raw_lines()
  breaks = (raw.strip_suffix("\n") else raw).count(byte => byte == '\n')
  Lines { first: reader.line, last: reader.line + breaks }
}

fn find_layout(header: [Text], columns: Columns) -> Layout {
  value = find_column(header, columns.value)
  group = find_column(header, columns.group)
  Layout { value, group, width: header.size }
}

// An exact match wins. Without one, case doesn't matter.
fn find_column(header: [Text], name: Str) -> Size {
  names = header.map(cell => unicode.trim(cell))
  wanted = unicode.trim(name)
  is_exact = names.has(wanted)
  matches =
    names.map(each => if is_exact { each == wanted } else { unicode.equals_no_case(each, wanted) })
  if matches.count(is_match => is_match) > 1 { fail Problem.repeated_column(name) }
  matches.find(true) else fail Problem.no_column(name, header)
}

fn Sheet.add(edit self, cells: [Text], layout: Layout, line: Int) {
  claim @row_count == old @row_count + 1

  // A row with a number joins its own group and no other, and any other row is set aside.
  spec written = if cells.size == layout.width { unicode.trim(cells[layout.value]) } else { "" }
  claim if not written.is_empty() and Cell.read(written) is some(value) {
    name = unicode.trim(cells[layout.group])
    @unreadable == old @unreadable
      and @groups.get(name) == ((old @groups).get(name) else []) + [Row { cell: value, line }]
      and every other: Text {
        other == name or @groups.get(other) == (old @groups).get(other)
      }
  } else {
    identical(@groups, old @groups)
      and @unreadable.map(row => row.line) == (old @unreadable).map(row => row.line) + [line]
  }

  // A row of the wrong length may have a value that was split at a comma, as in 1,200.
  if cells.size != layout.width { return @set_aside(:cell_count, line) }
  text = unicode.trim(cells[layout.value])
  if text.is_empty() { return @set_aside(:no_value, line) }
  cell = Cell.read(text) else return @set_aside(:not_a_number, line)
  @groups.get_or_insert(unicode.trim(cells[layout.group]), []).push(Row { cell, line })
  @row_count += 1
}

fn Sheet.set_aside(edit self, flaw: Flaw, line: Int) {
  claim @row_count == old @row_count + 1

  @unreadable.push(Unreadable { flaw, line })
  @row_count += 1
}
