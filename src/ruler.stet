// Chooses the ruler's marks and their labels, which are in the table's own units.
import ./levels { Level, level_of }
import ./notation
import ./number { Number }
import ./scale { Scale }

pub const most_digits = 12  // significant ones, in any label

// A label would need more than `most_digits`.
pub data TooManyDigits {}

// The crown's mark is the one at level zero.
pub data Mark { level: Level, label: Text }

// The marks are from the lowest up. `crown_label` is none if the crown is zero.
pub data Ruler { marks: List<Mark>, crown_label: Text? }

// A level of 1 stands for 10^power more than the crown.
pub fn Ruler.of(scale: Scale, crown: Number, power: Int) -> Ruler {
  var values = round_values(scale, crown, power)
  crown_at = values.count(((level, _)) => level < 0)
  values.insert(crown_at, (0, crown))
  numbers = values.map(((_, value)) => value)
  if numbers.any(each => each.digits.size > most_digits) { fail TooManyDigits {} }

  labels = notation.labels(numbers, if crown.sign == 0 { 9 } else { most_digits })
  Ruler {
    marks: List.filled_by(values.size, at => Mark { level: values[at].0, label: labels[at] }),
    crown_label: if crown.sign == 0 { none } else { labels[crown_at] },
  }
}

// Returns the step's multiples and their levels, but for any less than half a step from the crown.
fn round_values(scale: Scale, crown: Number, power: Int) -> List<(Level, Number)> {
  step = scale.step()
  decade = Number.of(step, power).magnitude - 1
  decade_levels = 10.pow(decade - power)

  // Marks are counted from the last one at or below the crown, since zero may be too far away.
  crown_decades = crown.floor(decade) else fail TooManyDigits {}
  base = crown_decades - crown_decades.floor_mod(step / decade_levels)
  drop = level_of(crown.minus(Number.of(base, decade)), power)

  (half_down, half_up) = (Number.of(-5 * step, power - 1), Number.of(5 * step, power - 1))
  scale.gridlines(drop).filter_map(level => {
    value = Number.of(base + (level + drop) / decade_levels, decade)
    height = value.minus(crown)
    if half_down.is_below(height) and height.is_below(half_up) { none } else { (level, value) }
  })
}
