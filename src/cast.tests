import ./helpers { cast_of }

test "all the children share the grid of the largest number" {
  cast = cast_of(["2 -0.5 0", "-300"])
  expect cast.power == -9
  expect cast.children.map(child => child.name) == ["a", "b"]
  expect cast.children[0].readings.map(reading => reading.level) == [-500_000_000, 0, 2_000_000_000]
  expect cast.children[1].lowest().level == -300_000_000_000
}

test "a zero doesn't coarsen the grid of tiny numbers" {
  expect cast_of(["0 3e-500"]).children[0].highest().level == 300_000_000_000
}

test "numbers that share a level are still in their exact order" {
  child = cast_of(["3 1 2", "1e40"]).children[0]
  expect child.readings.map(reading => reading.level) == [1, 1, 1]
  expect child.readings.map(reading => reading.number.written) == ["1", "2", "3"]
  expect child.readings.map(reading => reading.line) == [3, 4, 2]
}
