import ./film
import ./sheet { Columns, Sheet }

data Placard { tooltip: Text, name: Text, count: Text }

// Reads the placards off the film of a table.
fn placards(input: Str) -> List<Placard> {
  columns = Columns { value: "v", group: "g" }
  picture = film.shoot(Sheet.read("g,v\n{input}", columns), columns, 5)
  picture.split_text("class=\"placard\"").list()[1..].map(drawn => {
    [name, count, ..] = contents(drawn, "text") else panic("a placard has two lines")
    Placard { tooltip: contents(drawn, "title")[0], name, count }
  })
}

// Returns the words in each element that has that tag.
fn contents(drawn: Str, tag: Str) -> List<Text> {
  drawn.split_text("</{tag}>").map(before => Text(before.cut_last('>').1 else ""))
}

test "long names that differ at the end are told apart, and their tooltips are whole" {
  question = "How satisfied were you with each part of your stay with us?"
  expect placards("{question} Room,4\n{question} Breakfast,2\n") == [
    Placard {
      tooltip: "{question} Room",
      name: "How satisfied were you w…your stay with us? Room",
      count: "1 hair",
    },
    Placard {
      tooltip: "{question} Breakfast",
      name: "How satisfied were you w…stay with us? Breakfast",
      count: "1 hair",
    },
  ]
}

test "children who show the same name say where their first hairs came from" {
  expect placards("New York,5\nNew  York,7\nNew York,6\n,3\n(unnamed),4\nBoston,2\n") == [
    Placard { tooltip: "New York", name: "New York", count: "2 hairs, from line 2" },
    Placard { tooltip: "New  York", name: "New York", count: "1 hair, from line 3" },
    Placard { tooltip: "", name: "(unnamed)", count: "1 hair, from line 5" },
    Placard { tooltip: "(unnamed)", name: "(unnamed)", count: "1 hair, from line 6" },
    Placard { tooltip: "Boston", name: "Boston", count: "1 hair" },
  ]
}
