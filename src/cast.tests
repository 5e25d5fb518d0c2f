import ./helpers { cast_of }
import ./levels { max_level }

test "all the children share the grid of the largest number" {
  cast = cast_of(["2 -0.5 0", "-300"])
  expect cast.power == -9
  expect cast.children.map(child => child.name) == ["a", "b"]
  expect cast.children[0].readings.map(reading => reading.level) == [-500_000_000, 0, 2_000_000_000]
  expect cast.children[1].lowest().level == -300_000_000_000
}

test "a zero doesn't coarsen the grid of tiny numbers" {
  expect cast_of(["0 3e-500"]).children[0].highest().level == 300_000_000_000
}

test "numbers that share a level are still in their exact order" {
  child = cast_of(["3 1 2", "1e40"]).children[0]
  expect child.readings.map(reading => reading.level) == [1, 1, 1]
  expect child.readings.map(reading => reading.cell.written) == ["1", "2", "3"]
  expect child.readings.map(reading => reading.line) == [3, 4, 2]
}

fn levels_of(values: Str, crown_option: Str) -> List<Level> {
  cast_of([values], crown_option).children[0].readings.map(reading => reading.level)
}

test "the crown is subtracted before rounding" {
  expect levels_of("10000000.00125 10000000.0031 9999999.9984", "1e7")
    == [-160_000_000_000, 125_000_000_000, 310_000_000_000]
  expect levels_of("1000000000000000000001 1000000000000000000002", "1e21")
    == [100_000_000_000, 200_000_000_000]
}

test "a reading is below the crown, however slightly, and an equal one isn't" {
  expect levels_of("499.{"9".repeat(99)} 500.0 500.{"0".repeat(99)}1 600", "500")
    == [-1, 0, 1, 100_000_000_000]
  expect levels_of("0 1e-999999 1", "1e-999999") == [-1, 0, max_level]
}
