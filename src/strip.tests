import ./scrape { between }

// Returns the x and y of each frame of a film that has `count` of them.
fn places(count: Int, most_across: Across) -> List<(Int, Int)> {
  blank: Html = ""
  film = print("", blank, List.filled(count, blank), most_across)
  between(film, "class=\"frame\" transform=\"translate(", ")").map(place => {
    [x, y] = place.words().filter_map(word => word.to_int()) else panic("that's a point")
    (x, y)
  })
}

test "frames are read in order, in as few lengths as will do, which differ by a frame at most" {
  (count, most_across) = (each(1..=32), each(1..=8))
  found = places(count, most_across)
  expect found.size == count and found.map(((x, y)) => (y, x)).is_sorted()

  var lengths = Map<Int, Int>()
  for (x, y) in found {
    edit before = lengths.get_or_insert(y, 0)
    expect x == found[0].0 + before * pitch
    before += 1
  }

  sizes = lengths.values()
  expect (sizes.size - 1) * most_across < count
  expect sizes.all(size => size <= most_across and sizes.all(other => size - other <= 1))
}
