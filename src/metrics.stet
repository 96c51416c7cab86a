// The sizes that measuring and drawing have to agree on. Widths are in characters.

// The space beside a text, half on each side.
pub const padding = 1

// The bar down the left side of a loop.
pub const bar_width = 2

// No column is ever narrower than this, with its padding.
const narrowest_column = 5

pub type ColumnWidth = Int where narrowest_column <= it <= 1001

// The minimum width of a column, with its padding, and whether an empty branch's goes below it.
pub data Minimum { width: ColumnWidth, narrows_empty: Bool = false }

pub fn Minimum.empty_width(self) -> ColumnWidth {
  if @narrows_empty { narrowest_column } else { @width }
}

// The same, as the claims say it.
pub spec fn empty_minimum(minimum: Minimum) -> Int {
  if minimum.narrows_empty { 5 } else { minimum.width }
}
