// Makes tables for the tests, and takes them as far through the program as a test needs.
import ./cast { Cast }
import ./film
import ./number { Number }
import ./sheet { Columns, Sheet }
import ./strip { Across }

const columns = Columns { value: "v", group: "g" }

// Writes a table with the header "g,v" from each group's values, such as "Mon: 1 2 3". A group
// that's given no name is a, b, c and so on, by its position.
pub fn table_of(groups: [Text]) -> Text {
  var text = "g,v\n"
  for at, group in groups {
    (name, values) = match group.cut(':') {
      (given, some(rest)) => (Text(given), rest)
      (whole, none) => (if at < 26 { "{Char(u8(at + 'a'))}" } else { "group {at}" }, whole)
    }

    for value in values.words() { text.add("{name},{value}\n") }
  }

  text
}

pub fn number_of(text: Str) -> Number { Number.read(text) else panic("that's a number") }

pub fn sheet_of(input: [u8]) -> Sheet { Sheet.read(input, columns) }

pub fn cast_of(groups: [Text], crown_option: Str = "0") -> Cast {
  Cast.of(sheet_of(table_of(groups)), number_of(crown_option))
}

pub fn film_of(input: [u8], crown_option: Str = "0", most_across: Across = 5) -> Text {
  film.shoot(sheet_of(input), columns, number_of(crown_option), most_across)
}
