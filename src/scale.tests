import ./helpers { cast_of }
import ./number
import ./ruler { Ruler }

// Returns the levels that the ruler marks on that scale, if the crown is zero.
fn gridlines(scale: Scale) -> List<Level> {
  Ruler.of(scale, number.zero, 0).marks.map(mark => mark.level)
}

test "the highest tip of all reaches the bunting, and the rest are in proportion" {
  cast = cast_of(["1 2", "4"])
  scale = Scale.fitting(cast.children)
  heights = cast.children.flat_map(child => child.readings.map(each => scale.y(each.level)))
  expect scale.crown_y == resting_crown_y
  expect heights == [33451, 24701, 7201]
}

test "long drooping hair lifts the child" {
  scale = Scale.between(-500, 500)
  expect (scale.y(500), scale.crown_y, scale.y(-500)) == (bunting_y, 337 * pixel, floor_y)
}

test "a table of zeros has a scale too" {
  scale = Scale.fitting(cast_of(["0 0"]).children)
  expect scale.y(0) == resting_crown_y and gridlines(scale) == [0]
}

expect gridlines(Scale.between(-25, 97)) == [-20, 0, 20, 40, 60, 80]

test "gridlines are in view, and far enough apart to label" (below: Level, above: Level) {
  scale = Scale.between(-below.abs(), above.abs())
  lines = gridlines(scale).map(level => scale.y(level))
  expect lines.has(scale.crown_y) and lines.all(y => bunting_y <= y <= floor_y)
  if scale.span >= 10 { expect lines.size >= 3 }
  for at in 1..lines.size { expect lines[at - 1] - lines[at] >= 30 * pixel }
}
