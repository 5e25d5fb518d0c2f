// Draws the frame in which a child appears, in front of the shared ruler.
import markup
import ./cast { Cast, Child }
import ./hair
import ./hairdo
import ./ink { black, brown, cream, exact, frame_width }
import ./portrait
import ./ruler { Ruler }
import ./scale { Scale, bunting_y, floor_y, has_room, pixel }
import ./scenery
import ./shape
import ./sparks

const head_x = 264

// What all the scenes of a film have in common.
pub type Stage {
  pub readonly scale: Scale,
  pub readonly ruler: Ruler,
  peak_charge: F64,
  namesakes: Set<Text>,  // each name that looks like another child's
}

pub fn Stage.of(cast: Cast) -> Stage {
  claim if succeeds {
    every child in cast.children { has_room(result.scale, child) }
  }

  scale = Scale.fitting(cast.children)
  ruler = Ruler.of(scale, cast.crown, cast.power)
  peak_charge = hairdo.peak_charge(cast.children, scale)

  // Shortening can make two names look alike, or cut two that do in different places.
  namesakes = look_alikes(cast.children, ink.label).union(look_alikes(cast.children, ink.in_full))
  Stage { scale, ruler, peak_charge, namesakes }
}

// Returns the names that look like another when they're written in that way.
fn look_alikes(children: [Child], written: fn(Str) -> Text) -> Set<Text> {
  var first_with = Map<Text, Size>(), found = Set<Text>()
  for at, child in children {
    first = first_with.get_or_insert(ink.appearance(written(child.name)), at)
    if first != at { found.extend([children[first].name, child.name]) }
  }

  found
}

// Returns the drawings that scenes refer to by id.
pub fn Stage.definitions(self) -> Html {
  """
    {portrait.definitions}
    {scenery.definitions}
    {sparks.definitions}
    <marker id="tip" overflow="visible"><circle r="2.1" fill="{black}"/></marker>
    <g id="stage">
    {scenery.draw(head_x, @scale.crown_y)}
    {@draw_ruler()}
    </g>
    """
}

// `place` is the child's position in the cast.
pub fn Stage.scene(self, child: Child, place: Size) -> Html {
  proved require has_room(@scale, child)

  // The hair is this child's, on the stage's scale, and every tip is in the frame.
  claim before hair.draw(whose, drawn, _, used) {
    identical(whose, child) and used == @scale and every tip in drawn {
      0 < head_x * pixel + tip.x < frame_width * pixel and bunting_y <= tip.y <= floor_y
    }
  }

  // Every outlier is drawn as a strand, and no other hair is.
  claim before hair.draw(_, _, chosen, _) {
    every at in 0..child.readings.size {
      chosen.has(at) == shape.is_outlier(child.readings, at, @scale.span)
    }
  }

  face = portrait.face(child, @scale.span, place)
  strands = shape.outliers(child, @scale.span).map(found => found.lone)
  tips = hairdo.tips(child, @scale, @peak_charge)
  """
    <use href="#stage"/>
    <g class="child" transform="translate({head_x})">
    {portrait.draw(face, place, @scale.crown_y)}
    {@placard(child)}
    {sparks.draw(tips, strands)}
    {hair.draw(child, tips, strands, @scale)}
    </g>
    """
}

fn Stage.draw_ruler(self) -> Html {
  marks = @ruler.marks.map(mark => gridline(mark.label, @scale.y(mark.level), mark.level == 0))
  """
    <g class="ruler" text-anchor="start" fill="{black}">
    {marks}</g>
    """
}

fn gridline(text: Str, y: Int, is_crown: Bool) -> Html {
  dashes = if is_crown { "none" } else { "1 5" }
  size = ink.size_to_fit(text, 16, 66)
  """
    <path d="M12 {exact(y)}H{frame_width - 12}" stroke="{brown}" stroke-dasharray="{dashes}" stroke-linecap="round"/><text x="16" y="{exact(y - 4 * pixel)}" font-size="{size.to_fixed(1)}">{text}</text>\n
    """
}

// Each line starts one row at most, so the line of a first hair tells any namesakes apart.
fn Stage.placard(self, child: Child) -> Html {
  var count = child.readings.size.with_noun("hair", "hairs")
  drooping = shape.count_below(child, 0)
  if drooping > 0 and @ruler.crown_label is some(crown_label) {
    count.add(", {drooping.with_commas()} below {crown_label}")
  }

  if @namesakes.has(child.name) {
    first = child.readings.min_by(reading => reading.line) else panic("every child has a hair")
    count.add(", from line {first.line}")
  }

  """
    <g class="placard"><title>{child.name}</title>
    <path d="M-160 620h320l-12 23 12 23h-320l12-23z" fill="{black}" stroke="{cream}" stroke-width="1.5"/>
    <g fill="{cream}">{ink.line(ink.label(child.name), 644, 23, 284)}{ink.line(count, 659, 12, 284)}</g>
    </g>
    """
}
