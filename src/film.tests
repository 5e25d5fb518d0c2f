import ./helpers { film_of, sheet_of, table_of }

test "frames are cut into even lengths, or left in one" {
  input = table_of(["1", "1", "1"])  // Three scenes and three cards.
  expect film_of(input).contains("viewBox=\"0 0 1540 1628\"")
  expect film_of(input, most_across: Int.max_value()).contains("viewBox=\"0 0 3040 824\"")
}

test "the last length isn't a stub" {
  film = film_of(table_of(List.filled(18, Text("1"))))  // Eighteen scenes and three cards.
  ys = [72, 876, 1680, 2484, 3288]
  expect ys.map(y => film.count(" {y})\"><use href=\"#stock\"")) == [5, 4, 4, 4, 4]
}

test "each child has a collar, sparks and a face for its shape, with or without a card" {
  film = film_of(table_of(["1 1 1 60 60 60", "1 2 3 4 99", "1 1 1 50 50 50"]))
  scenes = film.split_text("class=\"child\"").list()
  for at, face in ["torn", "awed", "torn"] {
    for drawing in ["#face-{face}", "#collar-", "#bolt"] { expect scenes[at + 1].contains(drawing) }
  }
}

test "any numbers give one hair for each row" (cells: List<(Bool, Int, i8)>) {
  rows = cells.map(((group, digits, exponent)) => "{group},{digits}e{exponent}\n")
  expect film_of("g,v\n{rows.join("")}").count("<title>line ") == cells.size
}

test "the most extreme exponents can share a table" {
  input = table_of(["1e72057594037927935 -1e72057594037927935", "1e-72057594037927935 0"])
  expect film_of(input).count("<title>line ") == 4
}

test "any name can be lettered" (name: Text) {
  input = "g,v\n\"{name.replace("\"", "\"\"")}\",-1\n"
  expect film_of(input).count("<title>line 2: -1<") == 1
}

test "after any damage, each row is still a hair or is counted" (damage: List<(u8, u8)>) {
  var rows = copy "a,1\r\n\"b,\"\"c\",-2.5e1\n\n\"d\ne\",3\né,\n".bytes
  for (at, byte) in damage { rows[Int(at) % rows.size] = byte }
  input = concat(["g,v\n", rows])
  sheet = sheet_of(input)
  expect film_of(input).count("<title>line ") + sheet.unreadable.size == sheet.row_count
}
