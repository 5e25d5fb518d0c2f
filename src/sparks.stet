// Makes a hairdo crackle. Sparks are white, so that none can be taken for a hair or a tip.
import markup
import ./hairdo { Tip }
import ./ink { point }
import ./scale { pixel }

pub const definitions: Html = """
  <path id="bolt" d="M7 0L18-8L18-3L27-9L27-4L38-8L23 5L23 0L14 6L14 0z" fill="#fffef6" stroke="#6f5a3e" stroke-linejoin="round"/>
  <path id="halo" d="M0-24L4-10L15-15L10-4L24 0L10 4L15 15L4 10L0 24L-4 10L-15 15L-10 4L-24 0L-10-4L-15-15L-4-10z" fill="#fffef6" stroke="#6f5a3e" stroke-linejoin="round"/>
  """

const band_height = 44 * pixel

// A bolt jumps from the outermost tip on each side of each band of heights. A strand has a halo
// instead, which is drawn with it. `strands` has their positions among the tips.
pub fn draw(tips: [Tip], strands: [Size]) -> Html {
  var outermost = Map<(Int, Bool), Tip>(), sparks: Html = ""
  for i, tip in tips {
    if strands.has(i) { continue }
    edit leader = outermost.get_or_insert((tip.y / band_height, tip.x < 0), tip)
    if tip.x.abs() > leader.x.abs() { leader = tip }
  }

  for (_, is_left), tip in outermost {
    (x, y) = tip.in_pixels()
    sparks.add("""
      <use href="#bolt" transform="translate({point(x, y)}) scale({if is_left { -1 } else { 1 }} 1) rotate({-10 - tip.y % 40})"/>
      """)
  }

  sparks
}

pub fn halo(tip: Tip) -> Html {
  (x, y) = tip.in_pixels()
  "<use href=\"#halo\" transform=\"translate({point(x, y)})\"/>"
}

test "only the outermost tips spark, and the outlier has the halo" {
  tips = [-9000, -100, 100, 9000].map(x => Tip { x, y: 30000, charge: 3.0 })
    + [Tip { x: 0, y: 7200, charge: 0.0 }]
  drawn = draw(tips, [4]).into_text()
  expect drawn.count("#bolt") == 2 and drawn.contains("(-90 300)") and drawn.contains("(90 300)")
  expect halo(tips[4]).text().contains("#halo\" transform=\"translate(0 72)")
}
