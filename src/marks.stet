// What's drawn on a page. Distances across are in characters, and distances down in rows.
import unicode
import ./quotes { unquoted }

pub data Point { x: F64, y: F64 }

pub type Tint = decision | repetition | reference

// One line of text, from `left`. At a `scale` of 1, it's as large as a statement's.
pub data Label {
  text: Text,
  left: F64,
  baseline: F64,
  scale: F64 = 1.0,
  is_bold: Bool = false,
  is_right_to_left: Bool = false,
}

pub type Mark =
  | fill(Point, Point, Tint)
  | line(Point, Point)
  | dashes(Point, Point)
  | label(Label)
  | empty_sign(Point)

// How far a line of text reaches above and below its baseline.
pub const ascent = 0.52
pub const descent = 0.16

pub fn text_width(text: Str) -> F64 { F64(unicode.display_width(text)) }

// This alone decides for a yes, a no and a reference, whose words come from the keyword file.
pub fn begins_right_to_left(text: Str) -> Bool {
  first = text.char_list().first_where(c => unicode.is_letter(c)) else return false
  unicode.script(first) is :arabic | :hebrew | :syriac | :thaana | :nko
}

// These are the blocks that Unicode keeps for right-to-left scripts.
fn is_right_to_left_letter(c: Char) -> Bool {
  c is '\u{590}'..='\u{8ff}' | '\u{fb1d}'..='\u{fdff}' | '\u{fe70}'..='\u{feff}'
      | '\u{10800}'..='\u{10fff}' | '\u{1e800}'..='\u{1efff}'
    and unicode.is_letter(c)
}

// A Hebrew statement may begin with a Latin variable, and an English one may quote Hebrew.
pub fn reads_right_to_left(text: Str) -> Bool {
  if not text.chars.any(is_right_to_left_letter) { return false }
  chars = text.char_list()
  begins_right_to_left(text) or unquoted(chars).any(at => is_right_to_left_letter(chars[at]))
}

pub fn Label.width(self) -> F64 { text_width(@text) * @scale }
