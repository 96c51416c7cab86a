// A sheet of paper, and the grid of characters and rows on it. Lengths are in points.

pub table Paper | short_side: F64 | long_side: F64 {
  a4            | 595.28          | 841.89
  letter        | 612.0           | 792.0
}

pub type FontSize = Int where 6 <= it <= 36

// About 15 mm. A page's number and a continued chart's name go in the margin.
pub const margin = 42.0

pub data Sheet { paper: Paper, is_landscape: Bool, font_size: FontSize }

pub fn Sheet.width(self) -> F64 {
  if @is_landscape { @paper.long_side } else { @paper.short_side }
}

pub fn Sheet.height(self) -> F64 {
  if @is_landscape { @paper.short_side } else { @paper.long_side }
}

// Courier and its look-alikes are all 0.6 em wide.
pub fn Sheet.character_width(self) -> F64 { 0.6 * F64(@font_size) }
pub fn Sheet.row_height(self) -> F64 { 1.5 * F64(@font_size) }

pub fn Sheet.characters(self) -> Int { count_within(@width(), @character_width()) }
pub fn Sheet.rows(self) -> Int { count_within(@height(), @row_height()) }

fn count_within(side: F64, unit: F64) -> Int {
  ((side - 2.0 * margin) / unit).floor().to_int() else panic("a sheet's sizes are finite")
}

test "A4 holds 85 characters by 50 rows at 10 points" {
  sheet = Sheet { paper: :a4, is_landscape: false, font_size: 10 }
  expect sheet.characters() == 85 and sheet.rows() == 50
}

test "the grid is inside the margins" (sheet: Sheet) {
  expect 0.0 < F64(sheet.characters()) * sheet.character_width() <= sheet.width() - 83.999
  expect 0.0 < F64(sheet.rows()) * sheet.row_height() <= sheet.height() - 83.999
}
