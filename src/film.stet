// Puts the frames of a film in order.
import markup
import ./cast { Cast }
import ./ink
import ./scene { Stage }
import ./sheet { Columns, Sheet }
import ./strip { Across }

// Returns the film as an SVG file.
pub fn shoot(sheet: Sheet, columns: Columns, most_across: Across) -> Text {
  cast = Cast.of(sheet)
  stage = Stage.of(cast)
  title = "{ink.label(columns.value)}, by {ink.label(columns.group)}"
  var frames: List<Html> = [
    "<g fill=\"{ink.cream}\" transform=\"translate(240)\">{ink.line(title, 340, 30)}</g>",
  ]
  for child in cast.children { frames.push(stage.scene(child)) }
  strip.print(title, stage.definitions(), frames, most_across)
}
