// The one scale that all the heads share. Lengths are in hundredths of a pixel, and y grows
// downward from the top of a frame.
import ./cast { Child }
import ./levels { Level }

pub const pixel = 100

pub fn in_pixels(length: Int) -> F64 { F64(length) / F64(pixel) }

pub const bunting_y = 72 * pixel         // No tip is above this,
pub const floor_y = 602 * pixel          // or below this.
pub const resting_crown_y = 422 * pixel  // The crown of a child who needs no cushions.
const highest_crown_y = 182 * pixel      // This leaves room above the child for the slide.

pub const full_height = floor_y - bunting_y

// `span` levels take up `full_height`. The crown is at level zero.
pub type Scale {
  pub readonly low: Level,
  pub readonly high: Level,
  pub readonly span: Int,
  pub readonly crown_y: Int,
}
  claim @low <= 0 <= @high and @span >= 1
  claim bunting_y <= @crown_y - rise(@high, @span) and @crown_y - rise(@low, @span) <= floor_y

  // No room is wasted. With one level less, the whole range, the standing hair or the drooping hair
  // wouldn't fit.
  claim @span == max(@high - @low, 1)
    or @high * full_height > (@span - 1) * (resting_crown_y - bunting_y)
    or -@low * full_height > (@span - 1) * (floor_y - highest_crown_y)

pub spec fn has_room(scale: Scale, child: Child) -> Bool {
  every reading in child.readings { scale.low <= reading.level <= scale.high }
}

// Returns the largest scale that has room for every reading.
pub fn Scale.fitting(children: [Child]) -> Scale {
  claim every child in children { has_room(result, child) }
  claim result.low == 0 or any child in children { child.lowest().level == result.low }
  claim result.high == 0 or any child in children { child.highest().level == result.high }

  var low: Level = 0, high: Level = 0
  for child in children {
    low = min(low, child.lowest().level)
    high = max(high, child.highest().level)
  }

  Scale.between(low, high)
}

fn Scale.between(low: Level, high: Level) -> Scale {
  require low <= 0 <= high
  claim result.low == low and result.high == high

  span_for_standing = (high * full_height).ceil_div(resting_crown_y - bunting_y)
  span_for_drooping = (-low * full_height).ceil_div(floor_y - highest_crown_y)
  span = max(max(span_for_standing, span_for_drooping), max(high - low, 1))

  // Long drooping hair lifts every child alike, so that it clears the floor.
  Scale { low, high, span, crown_y: min(resting_crown_y, floor_y + rise(low, span)) }
}

fn rise(level: Level, span: Int) -> Int {
  require span >= 1

  level * full_height / span
}

pub fn Scale.y(self, level: Level) -> Int {
  // The height above the crown is in proportion to the level, to within a hundredth of a pixel.
  claim ((@crown_y - result) * @span - level * full_height).abs() < @span

  // Nothing positive hangs below the crown, nothing negative rises above it, and all stay in view.
  claim if level >= 0 { result <= @crown_y }
  claim if level <= 0 { result >= @crown_y }
  claim if @low <= level <= @high { bunting_y <= result <= floor_y }

  @crown_y - rise(level, @span)
}

// A greater value never gets a lower tip, on any head.
pub proof fn greater_is_never_lower(scale: Scale, lesser: Level, greater: Level) {
  require lesser <= greater
  claim scale.y(greater) <= scale.y(lesser)
}
