// Says which texts are set from the right.
//
// There are two tests of a letter here, and they differ on purpose. A text's first letter turns it
// even from inside quotes, but only in five scripts. Any right-to-left letter turns it from outside
// quotes, wherever it stands. So a quoted word in Hebrew turns the text that it begins, and one in
// Adlam doesn't. Merging the two would change such pages.
import unicode
import ./quotes { unquoted }

// This decides for the writer's own texts. A Hebrew statement may begin with a Latin variable, and
// an English one may quote Hebrew. It reads the whole text, so keep its answer, as Wrapped does.
pub fn reads_right_to_left(text: Str) -> Bool {
  if not text.chars.any(is_right_to_left_letter) { return false }
  chars = text.char_list()
  begins_right_to_left(text) or unquoted(chars).any(at => is_right_to_left_letter(chars[at]))
}

// This alone decides for a yes, a no and a reference, whose words come from the keyword file.
pub fn begins_right_to_left(text: Str) -> Bool {
  first = text.char_list().first_where(c => unicode.is_letter(c)) else return false
  turns_text_as_first_letter(first)
}

fn turns_text_as_first_letter(letter: Char) -> Bool {
  unicode.script(letter) is :arabic | :hebrew | :syriac | :thaana | :nko
}

// These are the blocks that Unicode keeps for right-to-left scripts, including those five.
fn is_right_to_left_letter(c: Char) -> Bool {
  c is '\u{590}'..='\u{8ff}' | '\u{fb1d}'..='\u{fdff}' | '\u{fe70}'..='\u{feff}'
      | '\u{10800}'..='\u{10fff}' | '\u{1e800}'..='\u{1efff}'
    and unicode.is_letter(c)
}

test "a first letter in quotes turns its text only in the five scripts" {
  adlam = "\u{1e900}"
  expect reads_right_to_left(`"שלום" = s`) and not reads_right_to_left("\"{adlam}\" = s")
  expect reads_right_to_left(adlam) and not begins_right_to_left(adlam)
}
