import ./helpers { cast_of }
import ./scene { Stage }

// Returns a group's scene from its halo on, which is all that's painted over the halo.
fn over_the_halo(values: Str) -> Text {
  cast = cast_of([values])
  drawn = Stage.of(cast).scene(cast.children[0], 0).into_text()
  drawn.cut_text("href=\"#halo\"").1 else panic("there's no halo")
}

// Writes the values from 70 to 90, over and over.
fn crowd(sign: Str, times: Size) -> Text {
  List.filled_by(21 * times, i => "{sign}{70 + i % 21}").join(" ")
}

test "no other hair is painted over an outlier near the crown" {
  (lone, sign) = each(("30", ""), ("-30", "-"), ("0", ""), ("0", "-"))
  over = over_the_halo("{lone} {crowd(sign, each(10, 50))}")
  expect over.count("<title>line ") - over.count("<title>line 2: {lone}<") == 0
}
