import ./helpers { cast_of }
import ./scale { Scale }

fn face_of(values: Str, crown_option: Str = "0") -> Face {
  children = cast_of([values], crown_option).children
  face(children[0], Scale.fitting(children).span, 0)
}

expect face_of("1 2 3 4 99") == :awed
expect face_of("1 96 97 98 99") == :startled
expect face_of("1 60 60 60 99") == :startled  // The wider gap counts.
expect face_of("1 2 3 50 51 52") == :torn
expect face_of("5 5 5 5 5") == :smug
expect face_of("-1 -2 3") == :glum
expect face_of("1 2 3") == :grinning

test "a flat top that reaches the crown is smug, even if it droops" {
  (highest, due) =
    each(("500.4", Face.smug), ("500", Face.smug), ("499.99999999999999999", Face.glum))
  children = cast_of(["499.6 499.7 499.8 499.9 {highest}", "480"], "500").children
  expect face(children[0], Scale.fitting(children).span, 0) == due
}

expect face_of("-5 -5 -5 -5 -5") == :glum
expect face_of("-5 -5 -5 -5 -5", "-5") == :smug

test "every face and collar has a drawing" {
  expect definitions.text().contains("id=\"face-{each(Face.all).name}\"")
  expect definitions.text().contains("id=\"collar-{each(Collar.all).name}\"")
}
