// A level is a number as a whole count of some power of ten, which all of a table's numbers share.
// Heights and findings are worked out in levels.
import ./number { Number }

// How many digits of a table's largest number are kept when its numbers become levels. The crown is
// subtracted first, so it can't be more than a difference keeps.
pub const level_digits = number.true_digits
pub const max_level = 1_000_000_000_000

pub type Level = Int where -max_level <= it <= max_level

// Returns the number as a count of 10^power. It rounds away from zero, so that even the tiniest
// number keeps its sign, and a higher level always means a higher number.
pub fn level_of(value: Number, power: Int) -> Level {
  require value.sign == 0 or value.magnitude - power <= level_digits
  claim result.sign() == value.sign

  value.count_away_from_zero(power)
}

// Returns how many levels the number is from zero, or `max_level` if it's any more.
pub fn size_in_levels(value: Number, power: Int) -> Level {
  is_too_large = value.sign != 0 and value.magnitude - power > level_digits
  if is_too_large { max_level } else { level_of(value, power).abs() }
}
