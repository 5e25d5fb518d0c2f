// A reading as a card quotes it.
import ./number { Decimals, Number }

// Unless it's exact, `shown` isn't in the table, so a card can't count or compare against it.
pub type Quote { pub readonly shown: Number, pub readonly is_exact: Bool }

pub fn Quote.of(cell: Number, decimals: Decimals?) -> Quote {
  claim if decimals is none { result.is_exact and result.shown.written == cell.written }

  // A number that rounding has moved is never passed off as the reading.
  claim result.is_exact != (result.shown.is_below(cell) or cell.is_below(result.shown))

  shown = if decimals is some(most) { cell.rounded(most, :nearest) } else { cell }
  Quote { shown, is_exact: not shown.is_below(cell) and not cell.is_below(shown) }
}

pub Quote is Shown {
  fn text(self) -> Text {
    if @is_exact { @shown.written } else { "about {@shown.written}" }
  }
}
