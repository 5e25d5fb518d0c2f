import ./cast { Cast }
import ./number { Number }
import ./sheet { Columns, Sheet }

// Writes a table whose groups are a, b, c and so on, from each one's values, such as "1 2 3".
pub fn table_of(groups: [Text]) -> Text {
  var text = "g,v\n"
  for at, values in groups {
    name = if at < 26 { "{Char(u8(at + 'a'))}" } else { "group {at}" }
    for value in values.words() { text.add("{name},{value}\n") }
  }

  text
}

pub fn cast_of(groups: [Text], crown: Str = "0") -> Cast {
  sheet = Sheet.read(table_of(groups), Columns { value: "v", group: "g" })
  Cast.of(sheet, Number.read(crown) else panic("the crown is a number"))
}
