// Dresses each child and gives it a face. The art is drawn with the crown at (0, 0).
import markup
import ./cast { Child }
import ./ink { black, exact }
import ./shape

pub const definitions: Html = embed "art/child.svg"

// Each case of these two has a drawing with its name in art/child.svg.
pub type Face = awed | torn | smug | glum | gleeful | dizzy | grinning | startled
type Collar = ruff | jester | spotted

const skin_tones: List<Text> = ["#f3e2bf", "#c9a574", "#e4c99c", "#a98256"]
const plain_faces: List<Face> = [:grinning, :startled, :gleeful, :dizzy]

// A child reacts to its own hairdo, whether or not that got a card. `place` is its position in the
// cast, which keeps neighbors from looking alike.
pub fn face(child: Child, span: Int, place: Size) -> Face {
  if shape.furthest_outlier(child, span) is some(found) {
    return if found.end is :high { :awed } else { :startled }
  }

  if shape.tiers(child, span) is not none { return :torn }

  // A steady child who reaches the crown is on target, even if some of its hair droops.
  if shape.flat_top(child, span) is not none and child.highest().level >= 0 { return :smug }
  if shape.droop(child) is not none { return :glum }
  plain_faces[place % plain_faces.size]
}

pub fn draw(face: Face, place: Size, crown_y: Int) -> Html {
  collar = Collar.all[place % Collar.all.size]
  """
    <g transform="translate(0 {exact(crown_y)})" fill="{skin_tones[place % skin_tones.size]}" stroke="{black}" stroke-width="2.2" stroke-linecap="round" stroke-linejoin="round">
    <use href="#body"/><use href="#collar-{collar}"/><use href="#head"/><use href="#face-{face}"/>
    </g>
    """
}
