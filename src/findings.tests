import ./helpers { cast_of }
import ./scale { Scale }

fn found(groups: [Text]) -> List<(Int, Finding)> {
  children = cast_of(groups).children
  gasps(children, Scale.fitting(children).span).map(gasp => (gasp.child, gasp.finding))
}

expect found([]) == []
expect found(["1 2 3"]) == []  // There's nobody to beat.
expect found(["1 2 3", "7 8 9", "4 5 6"]) == [(1, :towering)]
expect found(["1", "2"]) == [(1, :towering)]

// A tie is never a win.
expect found(["1 2 3", "7 8 9", "7 8 9"]) == []
expect found(["5", "5.0"]) == []

// With no clear lead, the highest single reading gets the card.
expect found(["10 50 99", "10 51 90"]) == [(0, :record)]
expect found(["5 5", "0 100"]) == [(1, :record)]

test "a median has to lead by over a quarter of its own group's interquartile range" {
  expect found(["39.999", "30 50 70"]) == [(1, :towering)]
  expect found(["40", "30 50 70"]) == [(1, :record)]
  expect found(["1", "30 50 70", "40"]) == [(1, :record)]
  expect found(["0 49 99", "50"]) == [(1, :towering)]  // The other's spread doesn't count.
}

test "a kind of finding goes to the child who shows it best" {
  expect found(["1 2 3 4 50", "1 2 3 4 99"])
    is [(1, :outlier(Outlier { end: :high, lone: 4, nearest: 3, .. }))]
  expect found(["-1 5 9", "-2 -1 5 6 7"]) == [(1, :droop(2))]
  expect found(["49 50 50 50 51", "50 50 50 50 50"]) == [(1, :flat_top)]
}

test "the tiers card goes to the widest gap" {
  expect found(["5 5 5 50 50 50", "1 1 1 50 50 50"]) is [(1, :tiers(_))]
}

test "of children who show a shape equally well, the first gets the card" {
  values = each("1 2 3 4 99", "1 1 1 50 50 50", "50 50 50 50 50")
  expect found(["0", values, values]) is [(1, _)]
}

test "one child can have two cards" {
  expect found(["1 2 3", "50 50 50 50 50"]) == [(1, :towering), (1, :flat_top)]
}
