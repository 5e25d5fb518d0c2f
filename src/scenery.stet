// Draws the party behind every child. It's all pale, so that the hair stands out against it.
import markup
import ./ink { brown, cream, exact, frame_height, frame_width, point, tan }
import ./scale { floor_y, pixel, resting_crown_y }

pub const definitions: Html = embed "art/slide.svg"

const wall_height = floor_y / pixel + 2
const cushion_height = 30 * pixel
const flag_tones: List<Text> = [brown, "#fffaea", "#3d2f1e", tan]

// The slide's foot stays under the child, wherever the scale puts the crown.
pub fn draw(head_x: Int, crown_y: Int) -> Html {
  """
    <rect width="{frame_width}" height="{frame_height}" fill="#ecdfbf"/>
    <path d="M0 {wall_height / 2}H{frame_width + 40}" stroke="#e6d8b4" stroke-width="{wall_height}" stroke-dasharray="24"/>
    {bunting()}
    <g transform="translate({head_x} {exact(crown_y)})"><use href="#slide"/><use href="#puffs"/></g>
    {floor(head_x)}
    <g transform="translate({head_x})">{cushions(resting_crown_y - crown_y)}</g>
    """
}

// Two swags hang from the corners and meet above the child's head.
fn bunting() -> Html {
  var flags: Html = ""
  for at in 0..14 {
    across = (F64(at % 7) + 0.5) / 7.0
    (x, y) = ((F64(at / 7) + across) * 264.0, 8.0 + 96.0 * across * (1.0 - across))
    tilt = (96.0 * (1.0 - 2.0 * across)).atan2(264.0).to_degrees().to_fixed(1)
    flags.add("""
      <path d="M-16 0H16L0 36z" transform="translate({point(x, y)}) rotate({tilt})" fill="{flag_tones[at % flag_tones.size]}"/>
      """)
  }

  """
    <g stroke="{brown}" stroke-width="1.5" stroke-linejoin="round"><path d="M0 8Q132 56 264 8Q396 56 528 8" fill="none"/>{flags}</g>
    """
}

fn floor(head_x: Int) -> Html {
  top = wall_height
  var boards = ""
  for away in -7..=6 {
    boards.add("M{head_x + away * 44} {top}L{head_x + away * 70} {frame_height}")
  }

  """
    <rect y="{top}" width="{frame_width}" height="{frame_height - top}" fill="{tan}"/>
    <path d="M0 {top}H{frame_width}{boards}" stroke="#8d7650" stroke-width="1.5"/>
    """
}

// Fills the height by which the slide's foot was lifted off the floor.
fn cushions(lift: Int) -> Html {
  count = lift.ceil_div(cushion_height)
  var pile: Html = ""
  for at in 0..count {
    (top, height) = (wall_height * pixel - lift * (at + 1) / count, exact(lift / count))
    pile.add("""
      <rect x="{-80 + at * 7 % 11}" y="{exact(top)}" width="150" height="{height}" rx="14" fill="{if at % 2 == 0 { tan } else { cream }}" stroke="#8d7650" stroke-width="2"/>
      """)
  }

  pile
}

expect cushions(0).text() == ""
expect cushions(61 * pixel).text().count("<rect") == 3
