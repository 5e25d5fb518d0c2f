// Chooses the ruler's marks and their labels, which are in the table's own units.
import ./levels { Level, level_of }
import ./notation
import ./number { Number }
import ./scale { Scale }

pub const most_digits = 12  // significant ones, in any label

// If the crown is zero, labels have exponents beyond this many digits. Around any other crown, they
// may differ only in their last digits, so they stay plain up to `most_digits`.
const most_plain_digits_at_zero = 9

const most_steps = 9  // from the bottom of the scale to its top

// A label would need more than `most_digits`.
pub data TooManyDigits {}

// The crown's mark is the one at level zero.
pub data Mark { level: Level, label: Text }

// Only `Ruler.of` makes one, so the crown and its label always agree.
pub type Ruler {
  pub readonly marks: List<Mark>,  // from the lowest up
  pub readonly crown: Number,
  pub readonly crown_label: Text?,  // none if the crown is zero
}

// A level of 1 stands for 10^power more than the crown.
pub fn Ruler.of(scale: Scale, crown: Number, power: Int) -> Ruler {
  var values = round_values(scale, crown, power)
  crown_at = values.count(((level, _)) => level < 0)
  values.insert(crown_at, (0, crown))
  numbers = values.map(((_, value)) => value)
  if numbers.any(each => each.digits.size > most_digits) { fail TooManyDigits {} }

  most_plain_digits = if crown.sign == 0 { most_plain_digits_at_zero } else { most_digits }
  labels = notation.labels(numbers, most_plain_digits)
  Ruler {
    marks: List.filled_by(values.size, at => Mark { level: values[at].0, label: labels[at] }),
    crown,
    crown_label: if crown.sign == 0 { none } else { labels[crown_at] },
  }
}

// Returns the step's multiples that are on the scale, and their levels, from the lowest up. Any
// that's less than half a step from the crown is left out.
fn round_values(scale: Scale, crown: Number, power: Int) -> List<(Level, Number)> {
  step = Step.for_scale(scale, power)

  // Zero may be too far away to have a level, so levels are counted from the anchor, which is the
  // last multiple at or below the crown.
  anchor = step.count_in(crown) else fail TooManyDigits {}
  anchor_level = level_of(step.times(anchor).minus(crown), power)
  first = (scale.low - anchor_level).ceil_div(step.levels)
  last = (scale.high - anchor_level).floor_div(step.levels)

  var found = List<(Level, Number)>()
  for from_anchor in first..=last {
    value = step.times(anchor + from_anchor)
    if step.is_within_half(value.minus(crown)) { continue }
    found.push((anchor_level + from_anchor * step.levels, value))
  }

  found
}

// The distance between two round values. It's `digit` × 10^power in the table's units, and that
// many `levels` on the scale.
data Step { digit: Int, power: Int, levels: Int }

// Returns the first of 1, 2, 5, 10, 20, 50 levels and so on that crosses the scale in `most_steps`.
fn Step.for_scale(scale: Scale, level_power: Int) -> Step {
  var zeros = 0
  loop {
    for digit in [1, 2, 5] {
      step = Step { digit, power: level_power + zeros, levels: digit * 10.pow(zeros) }
      if step.levels * most_steps >= scale.high - scale.low { return step }
    }

    zeros += 1
  }
}

fn Step.times(self, count: Int) -> Number { Number.of(count * @digit, @power) }

// Returns the greatest count of steps that isn't above the value, or none if that's too long for an
// Int.
fn Step.count_in(self, value: Number) -> Int? { (try value.floor(@power)).floor_div(@digit) }

// Whether the distance, up or down, is less than half a step.
fn Step.is_within_half(self, distance: Number) -> Bool {
  tenths = 5 * @digit
  Number.of(-tenths, @power - 1).is_below(distance)
    and distance.is_below(Number.of(tenths, @power - 1))
}
