// A reading as a card quotes it.
import ./cell { Cell, Decimals }

// Unless it's exact, `shown` isn't in the table, so a card can't count or compare against it.
pub type Quote { pub readonly shown: Cell, pub readonly is_exact: Bool }

pub fn Quote.of(cell: Cell, decimals: Decimals?) -> Quote {
  claim if decimals is none { result.is_exact and result.shown.written == cell.written }

  // A number that rounding has moved is never passed off as the reading.
  claim result.is_exact
    != (result.shown.number.is_below(cell.number) or cell.number.is_below(result.shown.number))

  shown = if decimals is some(most) { cell.rounded(most, :nearest) } else { cell }
  has_moved = shown.number.is_below(cell.number) or cell.number.is_below(shown.number)
  Quote { shown, is_exact: not has_moved }
}

pub Quote is Shown {
  fn text(self) -> Text {
    if @is_exact { @shown.written } else { "about {@shown.written}" }
  }
}
