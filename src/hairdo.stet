// Decides where each hair ends. The scale alone sets a tip's height, and charge only moves it
// sideways.
import ./cast { Child }
import ./scale { Scale, bunting_y, floor_y, in_pixels, pixel, resting_crown_y }
import ./shape

const reach = 178         // How far, in pixels, a tip can be from the middle of the head.
pub const parting = 84    // How far out drooping hair falls, to clear the face and the collar.
const lone_sway = 12.0    // How far a hair with no neighbors may lean.
const full_charge = 16.0  // A table needs this much charge at some height to use all of `reach`.

// By rule 3 in NOTES.md, a fuller pile is never narrower than one a twelfth of the scale away. That
// only holds while such piles neither feel each other's charge nor share a band. So both of these
// have to fit in a twelfth of the least height that the scale gives to a table's readings.
const charge_range = 22  // How far up and down, in pixels, a tip's charge is felt.
const band_height = 22   // How tall a band of tips is that `jostle` spaces out together.

expect max(charge_range, band_height) * pixel <= (resting_crown_y - bunting_y) / 12

// The position is in hundredths of a pixel, and x is measured from the middle of the head. `charge`
// is about how many other tips are at the same height, on the same side of the crown.
pub data Tip { x: Int, y: Int, charge: F64 }

pub fn Tip.in_pixels(self) -> (F64, F64) { (in_pixels(@x), in_pixels(@y)) }

pub spec fn is_true_to(tips: [Tip], child: Child, scale: Scale) -> Bool {
  tips.size == child.readings.size and every i in 0..tips.size {
    tips[i].y == scale.y(child.readings[i].level) and tips[i].x.abs() <= reach * pixel
  }
}

// Returns the strongest charge that any tip in the film feels.
pub fn peak_charge(children: [Child], scale: Scale) -> F64 {
  var peak = full_charge
  for child in children {
    (drooping, standing) = heights_by_side(child, scale)
    for charge in charges(drooping) + charges(standing) { peak = max(peak, charge) }
  }

  peak
}

// Returns a tip for each of the child's readings, in their order.
pub fn tips(child: Child, scale: Scale, peak: F64) -> List<Tip> {
  claim is_true_to(result, child, scale)

  (drooping, standing) = heights_by_side(child, scale)
  (felt_below, felt_above) = (charges(drooping), charges(standing))

  // The drooping readings are the first ones, so joining the two sides restores the child's order.
  xs = fan_out(drooping, felt_below, peak).map(parted) + fan_out(standing, felt_above, peak)
  felt = felt_below + felt_above
  List.filled_by(child.readings.size, i => {
    // The frame's edge is a wall that no shove gets past.
    walled_x = (xs[i] * F64(pixel)).to_int_clamped(-reach * pixel, reach * pixel)
    Tip { x: walled_x, y: scale.y(child.readings[i].level), charge: felt[i] }
  })
}

// Returns the heights of the drooping tips, and then of the standing ones. Each side of the crown
// is shaped by itself.
fn heights_by_side(child: Child, scale: Scale) -> (List<Int>, List<Int>) {
  // End to end, they're in the order of the readings, and they're split just at the crown.
  claim result.0 + result.1 == child.readings.map(reading => scale.y(reading.level))
  claim every i, reading in child.readings { (reading.level < 0) == (i < result.0.size) }

  heights = child.readings.map(reading => scale.y(reading.level))
  drooping = shape.count_below(child, 0)
  (heights[..drooping], heights[drooping..])
}

// Returns the charge that each tip feels from the others. One at the same height adds 1, and one
// that's `charge_range` away adds nothing.
fn charges(heights: [Int]) -> List<F64> {
  var tips_in_row = List.filled(floor_y / pixel + 2 * charge_range + 1, 0)
  for y in heights { tips_in_row[y / pixel + charge_range] += 1 }
  full_weight = charge_range * charge_range
  heights.map(y => {
    var felt = -full_weight  // A tip doesn't feel its own charge.
    for away in -charge_range..=charge_range {
      felt += tips_in_row[y / pixel + charge_range + away] * (full_weight - away * away)
    }

    F64(felt) / F64(full_weight)
  })
}

// Spreads the tips, in pixels, over a width that grows with their charge.
fn fan_out(heights: [Int], felt: [F64], peak: F64) -> List<F64> {
  // Hair is measured halfway between its own peak and the film's. A busier head is still wider,
  // but a small group beside a huge one isn't squeezed into a stick with no shape.
  own_peak = max(felt.max() else return [], full_charge)
  widest_charge = (own_peak * peak).sqrt()
  shares = jostle(heights)
  List.filled_by(felt.size, i => {
    half_width = lone_sway + (F64(reach) - lone_sway) * (felt[i] / widest_charge).pow(0.6)
    shares[i] * half_width
  })
}

// Returns where each tip is across the hairdo, from -1 to 1. The tips in each band of heights push
// each other apart until they're evenly spaced from edge to edge, so a pile's width is set by its
// charge and never by chance.
fn jostle(heights: [Int]) -> List<F64> {
  var shares = List<F64>()
  for band in heights.chunks_by(y => y / (band_height * pixel)) {
    var places = List.filled_by(band.size, at => scattered(shares.size + at))
    if band.size > 1 {
      left_to_right = List.filled_by(band.size, at => at).sorted_by(at => places[at])
      for rank, at in left_to_right { places[at] = 2.0 * F64(rank) / F64(band.size - 1) - 1.0 }
    }

    shares.append(places)
  }

  shares
}

// Tips go left and right by turns, and steps of the golden ratio keep neighbors far apart.
fn scattered(at: Size) -> F64 {
  turns = 0.35 + F64(at) * 0.309016994
  side = if at % 2 == 0 { -1.0 } else { 1.0 }
  side * (turns - turns.floor())
}

// Moves a drooping tip into the space beside the child.
fn parted(shove: F64) -> F64 {
  out = F64(parting) + shove.abs() * F64(reach - parting) / F64(reach)
  if shove < 0.0 { -out } else { out }
}
