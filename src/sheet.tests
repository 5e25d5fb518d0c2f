import ./helpers { sheet_of }

// Lists the groups as in "a=1,2 b=3", and then the unreadable rows as in "no_value@4".
fn summary(input: [u8]) -> Text {
  sheet = sheet_of(input)
  groups = sheet.groups.map((name, rows) => "{name}={rows.map(row => row.cell.written).join(",")}")
  (groups + sheet.unreadable.map(row => "{row.flaw.name}@{row.line}")).join(" ")
}

expect summary("g,v\nb,1\na,2\nb,-3") == "b=1,-3 a=2"
expect summary("\u{feff} V ,x,x,G\r\n 1 ,,, a \r\n\r\n2,,,\r\n") == "a=1 =2"
expect summary("V,v,g\n1,2,a\n") == "a=2"
expect summary("g;v\na,b;1.5\nc;1,5\n") == "a,b=1.5 not_a_number@3"
expect summary("g\tv\na\t1\n") == "a=1"
expect summary("g,v\n\"a\nb\",1\nc,\n") == "a\nb=1 no_value@4"
expect summary("g,v\na,1,200\nb\n") == "cell_count@2 cell_count@3"
expect summary("g,v\n\"a,1\nb,2\nc,3") == "b=2 c=3 bad_csv@2"
expect summary("g,v\nb,2\n\"a,1") == "b=2 bad_csv@3"
expect summary(concat(["g,v\n", [0xe9], ",1\nb,2\n"])) == "b=2 not_utf8@2"
expect summary("g,v") == ""

// Rows that are full of tabs don't make it a table of tabs.
expect summary("g,v\na\t1\nb\t2\nc\t3\n") == "cell_count@2 cell_count@3 cell_count@4"
expect summary("\u{feff}weight, kg;g;v\n1,5;a;2\n") == "a=2"

test "the header decides the separator, however late it ends" {
  expect summary("{"a, b, c;".repeat(9000)}g;v\n{";".repeat(9000)}a;1\n") == "a=1"
  expect summary("{"\n".repeat(70_000)}g;v\na;1\n") == "a=1"
}

test "an unclosed quote costs only its own line, however much of the table follows it" {
  sheet = sheet_of("g,v\n\"a,1\n{"{"b".repeat(1000)},2\n".repeat(2000)}")
  expect sheet.row_count == 2001 and sheet.unreadable == [Unreadable { flaw: :bad_csv, line: 2 }]
}

fn multiline_rows(input: [u8]) -> List<(Int, Int)> {
  sheet_of(input).multiline_rows.map(lines => (lines.first, lines.last))
}

expect multiline_rows("\u{feff}\n\ng,v,\"my\r\nnote\"\r\n\r\na,1,\"\n\n\"") == [(3, 4), (6, 8)]
expect multiline_rows("g,v\n\"a\nb\",1,2\n\"a\nb\",\r1\n") == [(2, 3), (4, 5)]

// Each line of these is a row of its own.
expect multiline_rows("g,v\n\n\"a,1\nb,2\n\n") == []
expect multiline_rows("g,v\n\"a\nb,2\nc\"x,1\n") == []

// Both a semicolon and a bar give this header its columns.
expect summary("g;v;|g|v\na;1;|b|2\n") == "a=1"
expect summary("g|v\na|1\n") == "a=1"
expect summary("g,v\na,1\nA,2\n") == "a=1 A=2"

expect sheet_of("\n\n") fails Problem.empty
expect sheet_of("g,x\n") fails Problem.no_column("v", ["g", "x"])
expect sheet_of("g,v,v\n") fails Problem.repeated_column("v")
expect sheet_of("g,\"v\n") fails Problem.bad_header(:unclosed_quote)

table Line | text: Str   | is_readable: Bool {
  plain    | "a,1"       | true
  other    | "b,-2.5"    | true
  quoted   | "\"c,d\",3" | true
  blank    | "a,"        | false
  word     | "a,many"    | false
  long     | "a,1,2"     | false
  short    | "a"         | false
  open     | "\"a,1"     | false
}

test "each line is kept or counted, whatever its neighbors are" (lines: List<Line>) {
  sheet = sheet_of("g,v\n{lines.map(line => line.text).join("\n")}")
  expect sheet.row_count == lines.size
  kept = sheet.groups.values().flat_map(rows => rows.map(row => row.line))
  for at, line in lines {
    expect kept.has(at + 2) == line.is_readable
    expect sheet.unreadable.any(row => row.line == at + 2) != line.is_readable
  }
}
