// A line as the teacher sees it, without the characters that take no room. What a line means is
// decided from that alone. What's printed is taken from the line as it was written, since those
// characters shape and order the words beside them.
import unicode

// Such as a byte-order mark, a direction mark or a zero-width space.
pub fn is_unseen(c: Char) -> Bool {
  unicode.category(c) == :format and unicode.is_default_ignorable(c)
}

pub type Seen { written: Str, pub readonly text: Text }

// `written` is in NFC, and begins with something that can be seen, as a source line does.
pub fn Seen.new(written: Str) -> Seen {
  if written.is_ascii() or not written.chars.any(is_unseen) {
    return Seen { written, text: written }
  }

  // One of them may have kept a letter from its accent.
  text = unicode.nfc(unicode.split_where(written, is_unseen).join(""))
  Seen { written, text: unicode.trim(text) }
}

// A measure that's the same for a text as it's written and as it's seen.
fn decomposed_size(text: Str) -> Int { unicode.nfd(text).char_list().count(c => not is_unseen(c)) }

// Returns what was written for these bytes of `text`, with the unseen characters in or touching
// them.
pub fn Seen.as_written(self, start: Size, end: Size) -> Text {
  if @text == @written { return @text[start..end] }

  (first, last) = (decomposed_size(@text[..start]), decomposed_size(@text[..end]))
  var part = "", at = 0
  for c in @written.chars {
    next = at + decomposed_size("{c}")
    if first <= at and next <= last { part.push_char(c) }
    at = next
  }

  part
}

// The same, for those bytes without the spaces at their ends.
pub fn Seen.words(self, start: Size, end: Size) -> Text {
  (spaces, rest) = unicode.split_prefix_where(@text[start..end], c => c.is_space())
  @as_written(start + spaces.size, start + spaces.size + unicode.trim(rest).size)
}
