// Ages the film with grain, scratches and dark corners. It's faint, so that no speck looks like a
// tip and no scratch like a hair.
import markup
import random
import ./ink { frame_height, frame_width }

const tile = 190

// The grain is a tile of specks, since a noise filter is slow to draw and not every viewer has one.
pub fn definitions() -> Html {
  var rng = random.new(1926)
  """
    <pattern id="grain" width="{tile}" height="{tile}" patternUnits="userSpaceOnUse"><g stroke-linecap="round">
    <path d="{specks(900, edit rng)}" stroke="#3d2f1e" stroke-opacity=".16" stroke-width="1.3"/>
    <path d="{specks(600, edit rng)}" stroke="#fffaea" stroke-opacity=".16" stroke-width="1.5"/>
    </g></pattern>
    <radialGradient id="vignette" r=".74"><stop offset=".6" stop-color="#2a1c0c" stop-opacity="0"/><stop offset="1" stop-color="#2a1c0c" stop-opacity=".5"/></radialGradient>
    <g id="age"><rect width="{frame_width}" height="{frame_height}" fill="url(#grain)"/><rect width="{frame_width}" height="{frame_height}" fill="url(#vignette)"/></g>
    """
}

fn specks(count: Int, edit rng: random.Rng) -> Text {
  var path = ""
  for _ in 0..count { path.add("M{rng.below(tile)} {rng.below(tile)}h.1") }
  path
}

// Returns what's laid over a frame. It lets the pointer through to the hairs' tooltips.
pub fn wear(frame_number: Int) -> Html {
  var rng = random.new(frame_number), marks = ""
  for _ in 0..2 {
    (x, y) = (rng.below(frame_width), rng.below(frame_height) - 200)
    marks.add("M{x} {y}l{rng.below(7) - 3} {200 + rng.below(400)}")
  }

  for _ in 0..4 {
    (x, y) = (rng.below(frame_width), rng.below(frame_height))
    marks.add("M{x} {y}q{rng.below(17) - 8} {rng.below(9)} {rng.below(9) - 4} {3 + rng.below(10)}")
  }

  """
    <g pointer-events="none"><use href="#age"/><path d="{marks}" fill="none" stroke="#fffaea" stroke-opacity=".22"/></g>
    """
}

expect wear(1).text() == wear(1).text() and wear(1).text() != wear(2).text()
