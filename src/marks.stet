// What's drawn on a page. Distances across are in characters, and distances down in rows.
import unicode

pub data Point { x: F64, y: F64 }

pub type Tint = decision | repetition | reference

// One line of text, from `left`. At a `scale` of 1, it's as large as a statement's.
pub data Label {
  text: Text,
  left: F64,
  baseline: F64,
  scale: F64 = 1.0,
  is_bold: Bool = false,
  is_right_to_left: Bool = false,
}

pub type Mark =
  | fill(Point, Point, Tint)
  | line(Point, Point)
  | dashes(Point, Point)
  | label(Label)
  | empty_sign(Point)

// How far a line of text reaches above and below its baseline.
pub const ascent = 0.52
pub const descent = 0.16

pub fn text_width(text: Str) -> F64 { F64(unicode.display_width(text)) }

pub fn Label.width(self) -> F64 { text_width(@text) * @scale }
