// Decides where each hair ends. The scale alone sets a tip's height, and charge only moves it
// sideways.
import ./cast { Child }
import ./scale { Scale, floor_y, pixel }

const reach = 178  // How far, in pixels, a tip can be from the middle of the head.
const parting = 84  // How far out drooping hair starts, so that it clears the face and the collar.
const lone_sway = 12.0  // How far a hair with no neighbors may lean.
const charge_range = 22  // How far up and down a tip's charge is felt.
const full_charge = 16.0  // A table needs this much charge at some height to use all of `reach`.
const elbow_room = 8.0  // Tips that are closer than this push each other apart.

// The position is in hundredths of a pixel, and x is measured from the middle of the head. `charge`
// is about how many other tips are at the same height.
pub data Tip { x: Int, y: Int, charge: F64 }

pub fn Tip.in_pixels(self) -> (F64, F64) { (F64(@x) / F64(pixel), F64(@y) / F64(pixel)) }

pub spec fn is_true_to(tips: [Tip], child: Child, scale: Scale) -> Bool {
  tips.size == child.readings.size and every i in 0..tips.size {
    tips[i].y == scale.y(child.readings[i].level) and tips[i].x.abs() <= reach * pixel
  }
}

// Returns the strongest charge that any tip in the film feels.
pub fn peak_charge(children: [Child], scale: Scale) -> F64 {
  var peak = full_charge
  for child in children {
    for charge in charges(heights_of(child, scale)) { peak = max(peak, charge) }
  }

  peak
}

// Returns a tip for each of the child's readings, in their order.
pub fn tips(child: Child, scale: Scale, peak: F64) -> List<Tip> {
  claim is_true_to(result, child, scale)

  heights = heights_of(child, scale)
  felt = charges(heights)
  var shoves = fan_out(felt, peak)
  jostle(edit shoves, heights)
  List.filled_by(child.readings.size, i => {
    level = child.readings[i].level
    x = if level < 0 { parted(shoves[i]) } else { shoves[i] }

    // The frame's edge is a wall that no shove gets past.
    walled_x = (x * F64(pixel)).to_int_clamped(-reach * pixel, reach * pixel)
    Tip { x: walled_x, y: scale.y(level), charge: felt[i] }
  })
}

fn heights_of(child: Child, scale: Scale) -> List<Int> {
  child.readings.map(reading => scale.y(reading.level))
}

// Returns the charge that each tip feels from the others. One at the same height adds 1, and one
// that's `charge_range` away adds nothing.
fn charges(heights: [Int]) -> List<F64> {
  var tips_in_row = List.filled(floor_y / pixel + 2 * charge_range + 1, 0)
  for y in heights { tips_in_row[y / pixel + charge_range] += 1 }
  full_weight = charge_range * charge_range
  heights.map(y => {
    var felt = -full_weight  // A tip doesn't feel its own charge.
    for away in -charge_range..=charge_range {
      felt += tips_in_row[y / pixel + charge_range + away] * (full_weight - away * away)
    }

    F64(felt) / F64(full_weight)
  })
}

// Spreads the tips, in pixels, over a width that grows with their charge. They go left and right by
// turns, and steps of the golden ratio fill each side evenly however many there are.
fn fan_out(felt: [F64], peak: F64) -> List<F64> {
  // A head is measured halfway between its own peak and the film's. A busier head is still wider,
  // but a small group beside a huge one isn't squeezed into a stick with no shape.
  own_peak = max(felt.max() else panic("every child has a hair"), full_charge)
  widest_charge = (own_peak * peak).sqrt()
  List.filled_by(felt.size, i => {
    half_width = lone_sway + (F64(reach) - lone_sway) * (felt[i] / widest_charge).pow(0.6)
    turns = 0.35 + F64(i) * 0.309016994
    side = if i % 2 == 0 { -1.0 } else { 1.0 }
    side * half_width * (turns - turns.floor())
  })
}

// Lets tips that nearly touch push each other sideways. The heights are in order, so each tip looks
// only at the next few, which keeps a huge head fast.
fn jostle(edit shoves: [F64], heights: [Int]) {
  for _ in 0..12 {
    for i in 0..shoves.size {
      for j in i + 1..min(i + 24, shoves.size) {
        apart_y = F64(heights[i] - heights[j]) / F64(pixel)
        if apart_y >= elbow_room { break }
        apart_x = shoves[j] - shoves[i]
        overlap = (elbow_room * elbow_room - apart_y * apart_y).sqrt() - apart_x.abs()
        if overlap <= 0.0 { continue }
        push = if apart_x < 0.0 { -overlap / 3.0 } else { overlap / 3.0 }
        shoves[i] -= push
        shoves[j] += push
      }
    }
  }
}

// Moves a drooping tip into the space beside the child.
fn parted(shove: F64) -> F64 {
  out = F64(parting) + shove.abs() * F64(reach - parting) / F64(reach)
  if shove < 0.0 { -out } else { out }
}
