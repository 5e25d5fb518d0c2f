import ./helpers { cast_of, film_of, table_of }
import ./scene { Stage }
import ./scrape { between, first_tooltip }

// Returns a group's scene from its halo on, which is all that's painted over the halo.
fn over_the_halo(values: Str) -> Text {
  cast = cast_of([values])
  drawn = Stage.of(cast).scene(cast.children[0], 0).into_text()
  drawn.cut_text("href=\"#halo\"").1 else panic("there's no halo")
}

// Writes the values from 70 to 90, over and over.
fn crowd(sign: Str, times: Size) -> Text {
  List.filled_by(21 * times, i => "{sign}{70 + i % 21}").join(" ")
}

test "no other hair is painted over an outlier near the crown" {
  (lone, sign) = each(("30", ""), ("-30", "-"), ("0", ""), ("0", "-"))
  over = over_the_halo("{lone} {crowd(sign, each(10, 50))}")
  expect over.count("<title>line ") - over.count("<title>line 2: {lone}<") == 0
}

// Returns the tooltips of a film's strands, in the order of their lines.
fn strands_in(picture: Str) -> List<Text> {
  between(picture, "class=\"strand\"", "</g>").map(each => first_tooltip(each)).sorted()
}

test "a lone reading at each end gets a strand, and the wider gap gets the one card" {
  both = film_of(table_of(["30 140 {crowd("", 10)}"]))
  expect strands_in(both) == ["line 2: 30", "line 3: 140"] and both.count("\"#halo\"") == 2
  expect both.count("<title>Good heavens") == 1
  expect both.contains("a! One lone reading soars to 140. None of its other 211 is above 90.")
}

test "each end of each head is judged by itself" {
  ends = film_of(table_of(["10 130 {crowd("", 3)}", "30 95 {crowd("", 3)}"]))
  expect strands_in(ends) == ["line 2: 10", "line 3: 130", "line 67: 30"]
  expect ends.count("<title>Good heavens") == 1
  expect ends.contains("a! One lone reading sinks to 10. None of its other 64 is below 70.")
}
