// Draws each hair as a curve from the scalp to its tip. The head's middle is at x = 0, and any
// length that's a float is in pixels.
import markup
import random
import vectors { Vec2, vec2 }
import ./cast { Child, Reading }
import ./hairdo { Tip, is_true_to, parting }
import ./ink { black, cream, exact, point }
import ./scale { Scale, in_pixels }
import ./sparks

const head_radius = 48.0
const strand_width = 2.4
const edge_width = 8.0  // of the strand together with its pale edge
const shortest_upright = 44.0

// A hair keeps with the others, in a stalk if it stands or a lock if it droops, and flares out only
// near its own height. So it hides no shorter tier, and the hairdo has a waist wherever values are
// scarce. These numbers and `Flare` make that waist, which test/tiers.py measures.
const stalk_root_share = 0.8  // In the stalk, a hair is out by this much of its root's x,
const stalk_tip_share = 0.14  // and this much of its tip's,
const stalk_wobble = 4.0      // give or take this many pixels.
const crowd_charge = 10.0     // A hair with more charge has less slack, which tightens the stalk,
const least_slack = 0.4       // but it never has less than this.
const lock_pull = 0.91        // The lock is this much of the way in from a tip to the parting.

// How much height a hair takes to flare out: `least` pixels, and more the further out it has to go,
// but no more than a share of its whole length.
table Flare | least: F64 | per_pixel_out: F64 | share_of_length: F64 {
  standing  | 22.0       | 0.3                | 0.7
  drooping  | 10.0       | 0.2                | 0.5
}

fn Flare.height(self, length: F64, out: F64, slack: F64 = 1.0) -> F64 {
  min(length * @share_of_length, (@least + out.abs() * @per_pixel_out) * slack)
}

type Point = Vec2<F64>

// An outlier's hair is a magnificent strand, and `strands` has the positions of those.
pub fn draw(child: Child, tips: [Tip], strands: [Size], scale: Scale) -> Html {
  proved require is_true_to(tips, child, scale)

  var rng = random.new(tips.size), hairs: Html = ""
  crown_y = in_pixels(scale.crown_y)
  for i, tip in tips {
    if strands.has(i) { continue }
    reading = child.readings[i]
    curve = if reading.level < 0 {
      drooping_curve(tip, crown_y, edit rng)
    } else {
      standing_curve(tip, crown_y, edit rng)
    }

    hairs.add("""
      <path d="{ended(curve, tip)}" stroke-width="{width_for(tip.charge).round_to(2)}">{tooltip(reading)}</path>\n
      """)
  }

  // Strands come last, so that no other hair can cover them. The longer of two may pass the other's
  // tip on its way, so it goes behind.
  for at in strands.sorted_by(each => -length(tips[each], scale)) {
    hairs.add(draw_strand(child.readings[at], tips[at], tips, scale))
  }

  """
    <g class="hairdo" fill="none" stroke="{black}" stroke-opacity=".85" stroke-linecap="round" marker-end="url(#tip)">
    {hairs}</g>
    """
}

// The halo shares the strand's tooltip, since the pointer can't find the dot on a tip.
fn draw_strand(reading: Reading, tip: Tip, tips: [Tip], scale: Scale) -> Html {
  path = ended(strand_curve(tip, in_pixels(scale.crown_y), reading.level < 0), tip)

  // The shortest hair has only dark hair behind it, and needs a pale edge to be seen. A longer one
  // gets clear by itself, and its edge would hide the tips that it passes.
  is_shortest = tips.all(other => length(other, scale) >= length(tip, scale))
  edge: Html = if is_shortest {
    "<path d=\"{path}\" stroke=\"{cream}\" stroke-width=\"{edge_width}\"/>"
  } else {
    ""
  }

  """
    <g class="strand" stroke-opacity="1" marker-end="none">{tooltip(reading)}
    {edge}{sparks.halo(tip)}<path d="{path}" stroke-width="{strand_width}" marker-end="url(#tip)"/>
    </g>\n
    """
}

// Returns how far above or below the crown the tip is.
fn length(tip: Tip, scale: Scale) -> Int { (tip.y - scale.crown_y).abs() }

fn tooltip(reading: Reading) -> Html {
  "<title>line {reading.line}: {reading.cell.written}</title>"
}

// The tip is written from its exact position, so no curve can move it.
fn ended(curve: Str, tip: Tip) -> Text { "{curve} {exact(tip.x)} {exact(tip.y)}" }

// Crowded hair is drawn finer, so that it isn't a blot, and a stray stays bold on the fullest head.
fn width_for(charge: F64) -> F64 { max(1.1 * (32.0 / max(charge, 32.0)).pow(0.6), 0.05) }

expect width_for(0.0) == 1.1 and width_for(1000.0) < 0.2 and width_for(1e9) > 0.0

// Returns a place on the scalp, `angle` radians clockwise from the crown.
fn root(angle: F64, crown_y: F64, edit rng: random.Rng) -> (F64, F64) {
  radius = head_radius - 1.0 - 11.0 * rng.float()
  (radius * angle.sin(), crown_y + head_radius - radius * angle.cos())
}

// Returns a path that lacks only its last point. The hair climbs in the stalk as far as its waist,
// and then flares out. No control point is above the tip, so the hair isn't either.
fn standing_curve(tip: Tip, crown_y: F64, edit rng: random.Rng) -> Text {
  (x, y) = tip.in_pixels()
  (root_x, root_y) = root(angle_toward(x, crown_y - y), crown_y, edit rng)
  slack = slack_for(tip.charge)
  flare = Flare.standing.height(root_y - y, x, slack)
  loose_x = root_x * stalk_root_share + x * stalk_tip_share + wobble(stalk_wobble, edit rng)
  (waist_x, waist_y) = (loose_x * slack, y + flare)

  // The other factors only place the control points, which bend the hair between those places.
  stalk = root_y - waist_y
  sway = wobble(min(stalk * 0.12, 13.0), edit rng) * slack  // A long stalk snakes a little.
  leaving_root = point(root_x * 1.1 * slack + sway, root_y - stalk * 0.35)
  nearing_waist = point(waist_x - x * 0.08 * slack - sway, waist_y + stalk * 0.4)
  turning_out = point(waist_x + (x - waist_x) * 0.22, y + flare * 0.3)
  "M{point(root_x, root_y)} C{leaving_root} {nearing_waist} {point(waist_x, waist_y)} Q{turning_out}"
}

// Returns where on the scalp a standing hair grows, so that it sets out toward its tip.
fn angle_toward(x: F64, height: F64) -> F64 {
  depth = 90.0               // The tip's bearing is taken from this far below the crown,
  share_of_bearing = 0.7     // and the root turns only part of the way to it.
  pixels_per_radian = 330.0  // Tall hair has narrow bearings, so x also spreads the roots.
  x.atan2(height + depth) * share_of_bearing + x / pixels_per_radian
}

// A crowd climbs in a tighter stalk and flares later, so that it hides no thinner tier below it.
fn slack_for(charge: F64) -> F64 {
  max((crowd_charge / max(charge, crowd_charge)).sqrt(), least_slack)
}

// Returns a path that lacks only its last point. The hair slips off the side of the head, falls in
// the lock as far as its waist, and then flares out.
fn drooping_curve(tip: Tip, crown_y: F64, edit rng: random.Rng) -> Text {
  (x, y) = tip.in_pixels()
  side = if x < 0.0 { -1.0 } else { 1.0 }
  radians_from_crown = 0.1 + 0.7 * rng.float()
  (root_x, root_y) = root(side * radians_from_crown, crown_y, edit rng)
  out = x - side * F64(parting)
  flare = Flare.drooping.height(y - crown_y, out)
  (waist_x, waist_y) = (x - out * lock_pull, y - flare)

  // The other factors only place the control points. The first two keep the hair off the face.
  fall = waist_y - crown_y
  over_the_temple = point(waist_x * 0.75, crown_y - min(fall * 0.2, 12.0))
  beside_the_ear = point(waist_x, crown_y + min(fall * 0.45, 50.0))
  turning_out = point(waist_x + (x - waist_x) * 0.1, y - flare * 0.3)
  "M{point(root_x, root_y)} C{over_the_temple} {beside_the_ear} {point(waist_x, waist_y)} Q{turning_out}"
}

// Returns a path that lacks only its last point. The hair snakes along an arc, in waves that swell
// and then fade.
fn strand_curve(tip: Tip, crown_y: F64, is_drooping: Bool) -> Text {
  (x, y) = tip.in_pixels()
  end = vec2(x, y)
  (start, bend) = strand_arc(end, crown_y, is_drooping)
  waves = (((bend - start).length() + (end - bend).length()) / 36.0).to_int_clamped(1, 12)
  var path = "M"
  for wave in 0..waves {
    (from, _) = along_arc(start, bend, end, F64(wave) / F64(waves))
    middle = (F64(wave) + 0.5) / F64(waves)
    swing = (if wave % 2 == 0 { 1.0 } else { -1.0 }) * 150.0 * middle * middle * (1.0 - middle)
    (on_arc, heading) = along_arc(start, bend, end, middle)
    crest = on_arc + heading.perpendicular() * swing
    if wave > 0 { path.add(" ") }
    path.add("{point(from.x, from.y)} Q{point(crest.x, crest.y)}")
  }

  path
}

// Returns the strand's root, and the point that it bends toward on the way to its tip.
fn strand_arc(tip: Point, crown_y: F64, is_drooping: Bool) -> (Point, Point) {
  side = if tip.x < 0.0 { -1.0 } else { 1.0 }
  if is_drooping {
    clearance = min((tip.y - crown_y) * 0.2, 45.0)  // This takes it around the ear and the collar.
    return (vec2(side * 18.0, crown_y + 8.0), vec2(tip.x + side * clearance, crown_y - 8.0))
  }

  // Straight up, a short strand would be all halo, so it curls in from the temple.
  if crown_y - tip.y < shortest_upright {
    return (vec2(side * 43.0, crown_y + 36.0), vec2(side * 72.0, tip.y - 4.0))
  }

  scalp = vec2(0.0, crown_y + 8.0)
  (scalp, scalp.mix(tip, 0.5))
}

// Returns the point that's the fraction `t` along a quadratic curve, and the direction there.
fn along_arc(start: Point, bend: Point, end: Point, t: F64) -> (Point, Point) {
  (behind, ahead) = (start.mix(bend, t), bend.mix(end, t))
  (behind.mix(ahead, t), (ahead - behind).normalize_or_zero())
}

fn wobble(most: F64, edit rng: random.Rng) -> F64 { (rng.float() * 2.0 - 1.0) * most }
