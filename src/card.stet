// Letters an ornate title card.
import markup
import unicode/wrapping
import ./ink { cream, frame_height, frame_width }

pub const definitions: Html = embed "art/card.svg"

// `smallest` is how far the type shrinks to keep a passage on one line, before it wraps instead.
pub table Voice | size: Int | smallest: Int | slant: Str | weight: Str {
  shout         | 66        | 40            | "normal"   | "bold"
  lead_in       | 36        | 30            | "italic"   | "normal"
  plain         | 24        | 24            | "normal"   | "normal"
  aside         | 18        | 18            | "italic"   | "normal"
}

pub type Passage = say(Voice, Text) | flourish

const text_width = 360
const text_height = 420

// Centers the passages on the card, and shrinks them all if they're too tall for it.
pub fn draw(passages: [Passage]) -> Html {
  var lettering: Html = "", y = 0
  for passage in passages {
    match passage {
      :say(voice, text) => lettering.add(letter(voice, text, edit y))
      :flourish => {
        lettering.add("<use href=\"#flourish\" y=\"{y + 28}\"/>")
        y += 56
      }
    }
  }

  shrink = min(F64(text_height) / F64(y), 1.0).to_fixed(3)
  """
    <g class="card"><title>{transcript(passages)}</title><use href="#card"/>
    <g fill="{cream}" transform="translate({frame_width / 2} {frame_height / 2}) scale({shrink}) translate(0 {-y / 2})">{lettering}</g>
    </g>
    """
}

// Returns all that the card says, on one line.
pub fn transcript(passages: [Passage]) -> Text {
  passages.filter_map(passage => if passage is :say(_, text) { text } else { none }).join(" ")
}

// Letters the text from `y` down, and moves `y` past it.
fn letter(voice: Voice, text: Str, edit y: Int) -> Html {
  // Bold type is wider than the estimate allows for.
  room = if voice is :shout { text_width * 9 / 10 } else { text_width }
  size = ink.size_to_fit(text, voice.size, room).to_int_clamped(voice.smallest, voice.size)
  var lines: Html = ""
  for line in wrap(text, F64(room) / F64(size)) {
    lines.add(ink.line(line, y + size, size, room))
    y += size * 5 / 4
  }

  y += size / 3
  "<g font-style=\"{voice.slant}\" font-weight=\"{voice.weight}\">{lines}</g>"
}

// Wraps the text into lines of about equal length, so that no word is left alone on the last.
fn wrap(text: Str, most_ems: F64) -> List<Text> {
  var lines = wrapping.at_spaces(text, most_ems, each => ink.ems(each))
  for twentieths in reverse 10..20 {
    narrower = wrapping.at_spaces(text, most_ems * F64(twentieths) / 20.0, each => ink.ems(each))
    if narrower.size > lines.size { break }
    lines = narrower
  }

  lines
}

expect wrap("One lone reading soars to 88.5.", 15.0) == ["One lone reading", "soars to 88.5."]

// A number is shrunk, and never split.
expect wrap("is {"9".repeat(60)}", 15.0) == ["is", "9".repeat(60)]

test "a long passage is wrapped, and no word is lost" {
  drawn = draw([:say(:plain, "word ".repeat(200)), :flourish]).into_text()
  (_, lettering) = drawn.cut_text("</title>")
  expect (lettering else "").count("word") == 200
  expect drawn.count("<text") > 20 and drawn.contains("scale(0.")
}
