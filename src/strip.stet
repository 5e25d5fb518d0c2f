// Prints frames on film stock, and lays the lengths of film one under another.
import markup
import ./grain
import ./ink { frame_height, frame_width }

pub type Across = Int where it >= 1

// Every film begins with this. No table can, since its header would have a stray quote.
pub const film_start = "<svg xmlns=\"http://www.w3.org/2000/svg\""

const gap = 20   // between frames, and between lengths of film
const edge = 52  // above and below a frame, where the sprocket holes are
const pitch = frame_width + gap
const stock_height = frame_height + 2 * edge

// Returns the whole SVG file. `definitions` has the drawings that the frames refer to by id.
pub fn print(title: Str, definitions: Html, frames: [Html], most_across: Across) -> Text {
  require frames.size > 0

  // Each length takes its share of the frames that are left, so that the last one isn't a stub.
  rows = frames.size.ceil_div(most_across)
  var cells: Html = "", at = 0
  for row in 0..rows {
    for column in 0..(frames.size - at).ceil_div(rows - row) {
      worn: Html = "{frames[at]}{grain.wear(at)}"
      cells.add(cell(worn, gap + column * pitch, gap + row * (stock_height + gap)))
      at += 1
    }
  }

  across = frames.size.ceil_div(rows)
  (width, height) = (across * pitch + 2 * gap, rows * (stock_height + gap) + gap)
  picture: Html = """
    <svg xmlns="http://www.w3.org/2000/svg" width="{width * 3 / 5}" height="{height * 3 / 5}" viewBox="0 0 {width} {height}" font-family="Georgia, 'Liberation Serif', 'Times New Roman', serif" text-anchor="middle">
    <title>{title}</title>
    <defs>
    {stock()}
    {grain.definitions()}
    {definitions}
    </defs>
    <rect width="{width}" height="{height}" fill="#d8cdb6"/>
    {cells}</svg>\n
    """
  picture.xml()
}

fn cell(frame: Html, x: Int, y: Int) -> Html {
  """
    <g class="frame" transform="translate({x + gap / 2} {y + edge})"><use href="#stock"/><g clip-path="url(#gate)">
    {frame}
    </g></g>\n
    """
}

// One frame's worth of blank film. It's a pixel too long, so that no seam shows.
fn stock() -> Html {
  var holes: Html = ""
  for x in 5..frame_width by 50 {
    for y in [-edge + 13, frame_height + 13] {
      holes.add("<rect x=\"{x}\" y=\"{y}\" width=\"20\" height=\"26\" rx=\"5\"/>")
    }
  }

  """
    <clipPath id="gate"><rect width="{frame_width}" height="{frame_height}" rx="18"/></clipPath>
    <g id="stock"><rect x="{-gap / 2}" y="{-edge}" width="{pitch + 1}" height="{stock_height}" fill="#0b0805"/><g fill="#d8cdb6">{holes}</g></g>
    """
}
