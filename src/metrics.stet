// The sizes that measuring and drawing have to agree on. Widths are in characters.

// The space beside a text, half on each side.
pub const padding = 1

// The bar down the left side of a loop.
pub const bar_width = 2

// The minimum width of a column, with its padding.
pub type ColumnWidth = Int where 5 <= it <= 1001
