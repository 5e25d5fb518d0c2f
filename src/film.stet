// Puts the frames of a film in order.
import markup
import ./card
import ./cast { Cast }
import ./cell { Decimals }
import ./findings
import ./number { Number }
import ./scene { Stage }
import ./sheet { Columns, Sheet }
import ./strip { Across }
import ./wording

// Returns the film as an SVG file. It uses no port, so the same sheet always gives the same film.
pub fn shoot(
  sheet: Sheet,
  columns: Columns,
  crown: Number,
  most_across: Across,
  decimals: Decimals? = none,
) -> Text uses nothing {
  // There's one stage, so all the scenes share its scale and its ruler.
  claim Stage.of.calls.size == 1

  cast = Cast.of(sheet, crown)
  stage = Stage.of(cast)
  gasps = findings.gasps(cast.children, stage.scale.span)
  var frames: List<Html> = [
    card.draw(wording.opening(columns)),
    card.draw(wording.legend(columns, stage.ruler)),
  ]
  for at, child in cast.children {
    for gasp in gasps {
      if gasp.child == at {
        frames.push(card.draw(wording.gasp(cast.children, gasp, stage.ruler, decimals)))
      }
    }

    frames.push(stage.scene(child, at))
  }

  frames.push(card.draw(wording.credits(sheet)))
  definitions: Html = "{card.definitions}{stage.definitions()}"
  strip.print(wording.subject(columns), definitions, frames, most_across)
}
