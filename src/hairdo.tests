import decimal
import ./helpers { cast_of }

fn hairdos(groups: [Text], crown_option: Str = "0") -> List<List<Tip>> {
  cast = cast_of(groups, crown_option)
  scale = Scale.fitting(cast.children)
  peak = peak_charge(cast.children, scale)
  cast.children.map(child => tips(child, scale, peak))
}

fn width(part: [Tip]) -> Int {
  xs = part.map(tip => tip.x).sorted()
  (xs[xs.size - 1] - xs[0]) / pixel
}

test "a steady group wears a wide, flat top" {
  hairdo = hairdos(["5 ".repeat(30)])[0]
  expect hairdo.all(tip => tip.y == hairdo[0].y)
  expect width(hairdo) > 300
}

test "a divided group bulges at both tiers, and not between them" {
  hairdo = hairdos(["{"10 ".repeat(20)} 49 50 51 {"90 ".repeat(20)}"])[0]
  expect width(hairdo[..20]) > 2 * width(hairdo[20..23])
  expect width(hairdo[23..]) > 2 * width(hairdo[20..23])
}

test "a crowd just below the crown doesn't widen a few hairs just above it" {
  hairdo = hairdos(["{"-1 ".repeat(100)} {"1 ".repeat(4)} {"50 ".repeat(20)}"])[0]
  expect width(hairdo[104..]) > width(hairdo[100..104])
}

test "five hairs are wider than four" {
  hairdo = hairdos(["10 10 20 20 20 20 30 30 30 30 30"])[0]
  expect width(hairdo[6..]) > width(hairdo[2..6])
}

test "the more crowded of two heads is the wider" {
  [sparse, crowded] = hairdos(["5 ".repeat(20), "5 ".repeat(200)]) else panic("two groups")
  expect width(crowded) * 10 > 18 * width(sparse)
}

test "a small group keeps its shape beside a huge one" {
  hairdo = hairdos(["{"5 ".repeat(30)} 8", "9 ".repeat(5000)])[0]
  expect width(hairdo[..30]) > 80 and hairdo[30].x.abs() <= 12 * pixel
}

test "an outlier stands alone above the middle of the head" {
  expect hairdos(["{"10 ".repeat(30)} 99"])[0][30].x.abs() <= 12 * pixel
}

test "equal values push each other apart, even beside a far busier head" {
  xs = hairdos(["5 ".repeat(8), "5 ".repeat(5000)])[0].map(tip => tip.x).sorted()
  for at in 1..xs.size { expect xs[at] - xs[at - 1] >= 4 * pixel }
}

test "drooping hair hangs clear of the face, on both sides" {
  hairdo = hairdos(["-1 -2 -2 -3 -9"])[0]
  expect hairdo.all(tip => tip.x.abs() >= parting * pixel)
  expect hairdo.any(tip => tip.x < 0) and hairdo.any(tip => tip.x > 0)
}

// How far apart the tips on one side of the head are. `side` is -1 for the left, and 1 for the
// right.
fn tip_spread(part: [Tip], side: Int) -> Int { width(part.filter(tip => tip.x * side > 0)) }

test "drooping hair bulges in two thick bunches where its values crowd" {
  hairdo = hairdos(["-90 -89 -88 -87 {"-50 ".repeat(40)} -13 -12 -11 -10"])[0]
  side = each(-1, 1)
  expect tip_spread(hairdo[4..44], side) > 80
  expect tip_spread(hairdo[..4], side) < 25 and tip_spread(hairdo[44..], side) < 25
}

type Height = Int where 1 <= it <= 9
type Few = Int where 4 <= it <= 20
type Times = Int where 6 <= it <= 20

test "a hairdo is thickest at its larger crowd" (
  crowded: Height,
  sparse: Height,
  few: Few,
  times: Times,
  is_drooping: Bool,
  neighbors: u8,
) {
  if crowded == sparse { return }
  sign = if is_drooping { -1 } else { 1 }
  values = "{sign * crowded} ".repeat(few * times) + "{sign * sparse} ".repeat(few)
  hairdo = hairdos([values, "9 ".repeat(neighbors)])[0]
  (crowd, rest) = if sign * crowded < sign * sparse {
    (hairdo[..few * times], hairdo[few * times..])
  } else {
    (hairdo[few..], hairdo[..few])
  }

  for side in [-1, 1] { expect tip_spread(crowd, side) > 2 * tip_spread(rest, side) }
}

type Start = Int where 1 <= it <= 248
type Pile = Int where 0 <= it <= 40

// The readings span at most 864, so piles that are 72 apart are a twelfth of that or more. Those on
// the other side of the crown may come right up to it.
test "on each side of the crown, a fuller pile is never narrower" (
  piles: [Pile; 5],
  is_drooping: Bool,
  start: Start,
  across: List<(u8, Pile)>,
  neighbors: u8,
) {
  sign = if is_drooping { -1 } else { 1 }
  var values = "{sign * 608}"
  for at, size in piles { values.add(" {sign * (start + 72 * at)}".repeat(size)) }
  for (depth, size) in across { values.add(" {-sign * (1 + Int(depth))}".repeat(size)) }

  child = cast_of([values]).children[0]
  var found = Map<Int, List<Tip>>()
  for at, tip in hairdos([values, "9 ".repeat(Int(neighbors) * 8)])[0] {
    level = child.readings[at].level
    if level.sign() == sign { found.get_or_insert(level, []).push(tip) }
  }

  for _, fuller in found {
    for _, other in found {
      if fuller.size > other.size { expect width(fuller) >= width(other) }
    }
  }
}

test "a crowd fills its bulge, and doesn't pile up at the edge" {
  sign = each("", "-")
  xs = hairdos(["{sign}5 ".repeat(each(40, 400, 4000))])[0].map(tip => tip.x.abs() / pixel)
  inner = if sign == "" { 0 } else { parting }
  quarter = each(0..4)
  expect xs.count(x => min((x - inner) * 4 / (reach - inner), 3) == quarter) * 6 > xs.size
}

test "adding one amount to every value and to the crown moves no tip" (
  groups: List<List<Int>>,
  crown: Int,
  amount: Int,
  places: decimal.Places,
) {
  // The last shift takes the crown to zero.
  found = [0, i128(amount), -i128(crown)].map(shift => {
    cells = groups.map(values => values.map(value => decimal.text(shift + value, places)).join(" "))
    moved = hairdos(cells, decimal.text(shift + crown, places))
    moved.map(hairdo => hairdo.map(tip => (tip.x, tip.y)))
  })

  expect found[1] == found[0] and found[2] == found[0]
}
