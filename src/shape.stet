// Finds what's remarkable about one child's readings. Each function claims what a card may say of
// its result, and when it has one. The spec functions spell out the thresholds of NOTES.md for
// themselves, so that a slip in the code can't move both.
//
// `span` is how many levels the picture has room for. A shape that's too small to see isn't
// reported.
import ./cast { Child, Reading }

const fewest_for_a_shape = 5

// `lone` is the position of an outlier, and `nearest` is that of the reading next to it.
pub data Outlier { end: End, lone: Size, nearest: Size, gap: Int }

// Whether an outlier is above the rest of its group, or below it.
pub type End = high | low

// How many readings are in the lower and the upper tier.
pub data Tiers { lower: Size, upper: Size, gap: Int }

// Returns the reading that's far above all the others, if there is one, and then the one far below.
pub fn outliers(child: Child, span: Int) -> List<Outlier> {
  claim every at in 0..child.readings.size {
    result.any(found => found.lone == at) == is_outlier(child.readings, at, span)
  }

  readings = child.readings
  if readings.size < fewest_for_a_shape { return [] }
  last = readings.size - 1
  above = Outlier { end: :high, lone: last, nearest: last - 1, gap: gap_before(readings, last) }
  below = Outlier { end: :low, lone: 0, nearest: 1, gap: gap_before(readings, 1) }
  [above, below].filter(each => each.gap > 2 * middle_half(readings) and each.gap * 12 >= span)
}

// Returns the outlier with the wider gap, which is the one that a card or a face reacts to.
pub fn furthest_outlier(child: Child, span: Int) -> Outlier? {
  claim if result is some(found) { stands_alone(child.readings, found) }
  claim (result is not none) == has_outlier(child.readings, span)
  claim if result is some(found) { is_at_the_wider_end(child.readings, found) }

  outliers(child, span).max_by(found => found.gap)
}

// It's at the end that it says, and every other reading is at `nearest` or on the far side of it.
pub spec fn stands_alone(readings: [Reading], found: Outlier) -> Bool {
  found.lone < readings.size and found.nearest < readings.size and {
    (lone, nearest) = (readings[found.lone].level, readings[found.nearest].level)
    every i in 0..readings.size {
      i == found.lone
        or if found.end is :high {
          readings[i].level <= nearest < lone
        } else {
          lone < nearest <= readings[i].level
        }
    }
  }
}

pub spec fn has_outlier(readings: [Reading], span: Int) -> Bool {
  readings.size >= 5
    and end_gap(readings) > 2 * interquartile_range(readings)
    and end_gap(readings) * 12 >= span
}

// Each end is judged by itself, whatever is at the other.
pub spec fn is_outlier(readings: [Reading], at: Int, span: Int) -> Bool {
  last = readings.size - 1
  gap = if at == 0 { distance(readings, 0, 1) } else { distance(readings, last - 1, last) }
  readings.size >= 5
    and (at == 0 or at == last)
    and gap > 2 * interquartile_range(readings)
    and gap * 12 >= span
}

// The wider of the gaps beside the lowest and the highest reading.
pub spec fn end_gap(readings: [Reading]) -> Int {
  max(distance(readings, 0, 1), distance(readings, readings.size - 2, readings.size - 1))
}

// A tie goes to the upper end.
pub spec fn is_at_the_wider_end(readings: [Reading], found: Outlier) -> Bool {
  last = readings.size - 1
  found.gap == end_gap(readings)
    and found.lone == if distance(readings, last - 1, last) == found.gap { last } else { 0 }
}

// Returns two large, tight clusters with a wide gap between them. An empty gap is best, but one
// reading in twenty may stray into it.
pub fn tiers(child: Child, span: Int) -> Tiers? {
  spec readings = child.readings
  claim if result is some(found) {
    is_divided(readings, found) and is_striking(readings, found, span)
  }

  // An empty gap between two tiers is never missed.
  claim every at in 0..readings.size {
    if are_tiers(readings, at, at, span) {
      result is some(found) and found.lower == at and found.upper == readings.size - at
    }
  }

  // Nor is one with strays in it. If there's no empty gap, it's the widest that will do.
  claim every lower_end in 0..readings.size {
    every upper_start in 0..readings.size {
      if is_divide(readings, lower_end, upper_start, readings.size / 20, span) {
        result is some(found)
          and (found.lower + found.upper == readings.size
            or found.gap >= distance(readings, lower_end - 1, upper_start))
      }
    }
  }

  tiers_with(child, span, 0) else tiers_with(child, span, child.readings.size / 20)
}

// Each tier has exactly the readings at or beyond its inner edge, and they have nearly all of them.
pub spec fn is_divided(readings: [Reading], found: Tiers) -> Bool {
  size = readings.size
  1 <= found.lower
    and 1 <= found.upper
    and 0 <= (size - found.lower - found.upper) * 20 <= size
    and {
      (lower_edge, upper_edge) =
        (readings[found.lower - 1].level, readings[size - found.upper].level)
      readings.count(each => each.level <= lower_edge) == found.lower
        and readings.count(each => each.level >= upper_edge) == found.upper
        and lower_edge < upper_edge
    }
}

pub spec fn is_striking(readings: [Reading], found: Tiers, span: Int) -> Bool {
  are_tiers(readings, found.lower, readings.size - found.upper, span)
    and found.gap == distance(readings, found.lower - 1, readings.size - found.upper)
}

// The readings before `lower_end`, and those from `upper_start` on, are fit to be called tiers.
spec fn are_tiers(readings: [Reading], lower_end: Int, upper_start: Int, span: Int) -> Bool {
  gap = distance(readings, lower_end - 1, upper_start)
  gap > 0
    and gap * 12 >= span
    and is_tier(readings, 0, lower_end, gap)
    and is_tier(readings, upper_start, readings.size, gap)
}

spec fn is_tier(readings: [Reading], start: Int, end: Int, gap: Int) -> Bool {
  0 <= start
    and end <= readings.size
    and end - start >= max(3, readings.size / 5)
    and gap * 2 >= 3 * interquartile_range(readings[start..end])
    and every at in start + 1..end { gap >= 2 * distance(readings, at - 1, at) }
}

// There are tiers with at most `most_strays` readings between them, none of which ties with a tier.
spec fn is_divide(
  readings: [Reading],
  lower_end: Int,
  upper_start: Int,
  most_strays: Int,
  span: Int,
) -> Bool {
  0 <= upper_start - lower_end <= most_strays
    and are_tiers(readings, lower_end, upper_start, span)
    and distance(readings, lower_end - 1, lower_end) > 0
    and distance(readings, upper_start - 1, upper_start) > 0
}

// Returns the tiers with the widest gap that has at most `most_strays` readings in it. Of equal
// gaps, it's the lowest.
fn tiers_with(child: Child, span: Int, most_strays: Size) -> Tiers? {
  require most_strays * 20 <= child.readings.size
  spec size = child.readings.size
  claim if result is some(found) {
    is_divide(child.readings, found.lower, size - found.upper, most_strays, span)
      and found.gap == distance(child.readings, found.lower - 1, size - found.upper)
  }

  claim every lower_end in 0..size {
    every upper_start in 0..size {
      if is_divide(child.readings, lower_end, upper_start, most_strays, span) {
        result is some(found) and found.gap >= distance(child.readings, lower_end - 1, upper_start)
      }
    }
  }

  readings = child.readings
  upper_starts = furthest_upper_tiers(child, most_strays)
  var best: Tiers? = none, widest_below = 0
  for end in 1..readings.size {
    invariant is_widest_gap(readings, 0, end, widest_below)

    invariant every lower_end in 0..end {
      every upper_start in 0..size {
        if is_divide(readings, lower_end, upper_start, most_strays, span) {
          best is some(found) and found.gap >= distance(readings, lower_end - 1, upper_start)
        }
      }
    }

    // A wider gap never spoils the lower tier, so only the furthest upper one needs to be tried.
    if gap_before(readings, end) > 0 and upper_starts[end] is some(start) {
      gap = readings[start].level - readings[end - 1].level
      is_wider = gap > (best?.gap else 0) and gap * 12 >= span
      if is_wider and makes_a_tier(readings, 0, end, widest_below, gap) {
        best = Tiers { lower: end, upper: readings.size - start, gap }
      }
    }

    widest_below = max(widest_below, gap_before(readings, end))
  }

  best
}

// For each place where a lower tier might end, returns the last where an upper one could start.
// The first `most_strays` places aren't tried, since no lower tier is that small.
fn furthest_upper_tiers(child: Child, most_strays: Size) -> List<Size?> {
  require most_strays * 20 <= child.readings.size
  claim result.size == child.readings.size
    and every end in 1..result.size { is_furthest(child.readings, end, most_strays, result[end]) }

  readings = child.readings
  widest_above = widest_gaps_from(readings)
  var furthest: List<Size?> = [none], starts = List<Size>()
  for end in 1..readings.size {
    invariant furthest.size == end
      and every each in 1..end { is_furthest(readings, each, most_strays, furthest[each]) }

    invariant are_open(readings, starts, end, most_strays + 1, most_strays + end)

    newest = end + most_strays
    if newest < readings.size and gap_before(readings, newest) > 0 { starts.push(newest) }

    // The lower tier's edge only rises, so a start that's too close to it never will do.
    while starts.last() is some(start) {
      invariant are_open(readings, starts, end, most_strays + 1, newest + 1)

      gap = readings[start].level - readings[end - 1].level
      if gap > 0 and makes_a_tier(readings, start, readings.size, widest_above[start], gap) {
        break
      }

      _ = starts.pop()
    }

    furthest.push(starts.last())
  }

  furthest
}

// An upper tier could begin at `start`, if the lower one stopped before `end`.
spec fn could_start(readings: [Reading], end: Int, start: Int) -> Bool {
  distance(readings, start - 1, start) > 0
    and 1 <= end <= start
    and is_tier(readings, start, readings.size, distance(readings, end - 1, start))
}

spec fn is_furthest(readings: [Reading], end: Int, most_strays: Int, found: Size?) -> Bool {
  last = end + most_strays
  is_sound = if found is some(start) { start <= last and could_start(readings, end, start) }
  is_sound and every other in most_strays + 1..last + 1 {
    if could_start(readings, end, other) { found is some(start) and other <= start }
  }
}

// `starts` is in order, and has each place in `first..limit` where an upper tier could still start.
spec fn are_open(readings: [Reading], starts: [Size], end: Int, first: Int, limit: Int) -> Bool {
  are_gaps = every start in starts { start < limit and distance(readings, start - 1, start) > 0 }
  are_gaps and starts.is_sorted() and every start in first..limit {
    if could_start(readings, end, start) { starts.has(start) }
  }
}

// Whether the readings in `start..end`, whose own widest gap is `widest`, are a tier beside `gap`.
fn makes_a_tier(readings: [Reading], start: Size, end: Size, widest: Int, gap: Int) -> Bool {
  require start < end <= readings.size
  claim if gap > 0 and is_widest_gap(readings, start, end, widest) {
    result == is_tier(readings, start, end, gap)
  }

  end - start >= max(3, readings.size / 5)
    and gap * 2 >= middle_half(readings[start..end]) * 3
    and gap >= widest * 2
}

// Returns how far apart the readings are, if that's little both in the picture and for their size.
// The second test keeps another child's giant outlier from making everyone else look steady.
pub fn flat_top(child: Child, span: Int) -> Int? {
  claim if result is some(range) {
    range == full_range(child.readings) and fits_in_a_sixteenth(child.readings, span)
  }

  claim (result is not none) == has_flat_top(child.readings, span)

  (low, high) = (child.lowest().level, child.highest().level)
  if child.readings.size < fewest_for_a_shape or (high - low) * 16 > span { return none }

  // Rounding to levels may hide up to one level of the range, except at the crown and at zero.
  is_exact = (low == 0 and high == 0) or child.readings.all(each => each.from_zero == 0)
  is_close = child.readings.all(each => (high - low + 1) * 4 <= each.from_zero)
  if is_exact or is_close { high - low } else { none }
}

spec fn fits_in_a_sixteenth(readings: [Reading], span: Int) -> Bool {
  every one in readings {
    every other in readings { (one.level - other.level) * 16 <= span }
  }
}

pub spec fn has_flat_top(readings: [Reading], span: Int) -> Bool {
  is_steady(readings) and full_range(readings) * 16 <= span
}

pub spec fn is_steady(readings: [Reading]) -> Bool {
  is_on_the_crown = every each in readings { each.level == 0 }
  is_all_zero = every each in readings { each.from_zero == 0 }
  is_close = every each in readings { (full_range(readings) + 1) * 4 <= each.from_zero }
  readings.size >= 5 and (is_on_the_crown or is_all_zero or is_close)
}

// Returns how many readings are below the crown, if at least a quarter are.
pub fn droop(child: Child) -> Size? {
  spec negatives = child.readings.count(each => each.level < 0)
  claim if result is some(count) { count == negatives and count >= 1 }
  claim (result is not none) == (negatives * 4 >= child.readings.size)

  count = count_below(child, 0)
  if count * 4 >= child.readings.size { count } else { none }
}

pub fn count_below(child: Child, level: Int) -> Size {
  claim result == child.readings.count(each => each.level < level) and result <= child.readings.size
  claim every i, each in child.readings { (each.level < level) == (i < result) }

  child.readings.partition_point(each => each.level < level)
}

// Returns the distance between the quartiles of readings that are in order.
pub fn middle_half(readings: [Reading]) -> Int {
  require readings.size > 0
  claim result == interquartile_range(readings)

  quarter = readings.size / 4
  readings[readings.size - 1 - quarter].level - readings[quarter].level
}

// For each position, returns the widest gap among the readings from there on.
fn widest_gaps_from(readings: [Reading]) -> List<Int> {
  claim result.size == readings.size
    and every at, widest in result { is_widest_gap(readings, at, readings.size, widest) }

  var widest = List.filled(readings.size, 0)
  for at in reverse 1..readings.size { widest[at - 1] = max(widest[at], gap_before(readings, at)) }

  widest
}

spec fn is_widest_gap(readings: [Reading], start: Int, end: Int, widest: Int) -> Bool {
  is_met = widest == 0 or any at in start + 1..end { distance(readings, at - 1, at) == widest }
  is_met and every at in start + 1..end { distance(readings, at - 1, at) <= widest }
}

fn gap_before(readings: [Reading], at: Size) -> Int { readings[at].level - readings[at - 1].level }

// How far the reading at `high` is above the one at `low`, or 0 if there aren't two such readings.
spec fn distance(readings: [Reading], low: Int, high: Int) -> Int {
  if 0 <= low <= high < readings.size { readings[high].level - readings[low].level } else { 0 }
}

pub spec fn full_range(readings: [Reading]) -> Int { distance(readings, 0, readings.size - 1) }

// The range that's left when a quarter of the readings, rounded down, are dropped from each end.
pub spec fn interquartile_range(readings: [Reading]) -> Int {
  distance(readings, readings.size / 4, readings.size - 1 - readings.size / 4)
}
