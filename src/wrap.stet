// Breaks a statement into lines. Widths are in characters of a fixed-width font, where an East
// Asian character counts as two.
import unicode
import ./direction { reads_right_to_left }

// One character as a reader sees it, with its accents. `start` and `end` are byte offsets.
data Glyph { start: Size, end: Size, width: Int, is_space: Bool, starts_word: Bool }

// A text that's measured once, so that it can be tried at many widths.
pub type Paragraph { pub readonly text: Str, glyphs: List<Glyph>, width: Int }
  claim if @glyphs.is_empty() { @width == 0 } else { @glyphs[0].start == 0 }

// A text as it was written, and the lines that it's drawn on, one to a row. They all go the way of
// the whole text, since a later line may begin with a variable's name.
pub type Wrapped {
  pub readonly text: Text,
  pub readonly lines: List<Text>,
  pub readonly is_right_to_left: Bool,
}
  claim spells(@lines, @text.bytes)

// The text is just these lines, in this order, each followed by nothing but spaces.
pub spec fn spells(lines: [Text], text: [u8]) -> Bool {
  last = lines.last() else return text.size == 0
  any at in 0..=text.size {
    is_line_of(last.bytes, text[at..]) and spells(lines[..lines.size - 1], text[..at])
  }
}

pub spec fn is_line_of(line: [u8], piece: [u8]) -> Bool {
  line.is_prefix_of(piece) and every at in line.size..piece.size { piece[at].is_space() }
}

// The size of a wrapped text, and how many of its words are cut, into however many pieces.
pub data Extent { lines: Int, cuts: Int }

// Chinese and Japanese break between any two characters, except next to these.
const never_first = "、。，．：；！？）」』】〉》ー,.:;!?)]"
const never_last = "（「『【〈《(["

fn can_break_between(before: Str, after: Str) -> Bool {
  if after == " " { return false }
  if before == " " { return true }
  if never_last.contains(before) or never_first.contains(after) { return false }
  before.chars.any(is_wide) or after.chars.any(is_wide)
}

pub fn is_wide(c: Char) -> Bool { unicode.char_width(c) == 2 }

pub fn Paragraph.new(text: Str) -> Paragraph {
  claim result.text == text

  var glyphs = List<Glyph>(), start = 0
  for glyph in unicode.graphemes(text) {
    glyphs.push(Glyph {
      start,
      end: start + glyph.size,
      width: unicode.display_width(glyph),
      is_space: glyph == " ",
      starts_word: glyphs.last() is some(last)
        and can_break_between(text[last.start..last.end], glyph),
    })

    start += glyph.size
  }

  Paragraph { text, width: glyphs.sum(glyph => glyph.width), glyphs }
}

// Returns the glyph that begins the line after the one that begins at `first`. Spaces may hang over
// the end of a line, since they aren't drawn there. A word is cut only if it's wider than a line.
fn Paragraph.next_line(self, first: Size, width: Int) -> Size {
  var used = 0, last_word = first
  for at in first..@glyphs.size {
    glyph = @glyphs[at]
    if glyph.starts_word { last_word = at }
    used += glyph.width
    if used > width and at > first and not glyph.is_space {
      return if last_word > first { last_word } else { at }
    }
  }

  @glyphs.size
}

// Whether a line that ended just before this glyph would cut a word.
fn Paragraph.is_inside_word(self, glyph: Size) -> Bool {
  0 < glyph < @glyphs.size and not @glyphs[glyph].starts_word
}

pub fn Paragraph.extent(self, width: Int) -> Extent {
  if @width <= width { return Extent { lines: 1, cuts: 0 } }

  var extent = Extent { lines: 0, cuts: 0 }, first = 0
  while first < @glyphs.size {
    next = @next_line(first, width)

    // A line that both begins and ends inside a word is the middle of one that's been counted.
    if @is_inside_word(next) and not @is_inside_word(first) { extent.cuts += 1 }
    extent.lines += 1
    first = next
  }

  extent
}

// Returns the byte at which a glyph starts, or the text's end after the last one.
fn Paragraph.offset(self, glyph: Size) -> Size {
  if glyph < @glyphs.size { @glyphs[glyph].start } else { @text.size }
}

// An empty text takes one blank line.
pub fn Paragraph.lines(self, width: Int) -> List<Text> {
  require width > 0
  claim spells(result, @text.bytes)

  if @width <= width { return [@text] }

  var lines = List<Text>(), first = 0
  while first < @glyphs.size {
    invariant @offset(first) <= @text.size and spells(lines, @text.bytes[..@offset(first)])

    next = @next_line(first, width)
    lines.push(@text[@offset(first)..@offset(next)].trim_end())
    first = next
  }

  lines
}

pub fn Wrapped.new(text: Str, width: Int) -> Wrapped {
  claim result.text == text

  Wrapped { text, lines: Paragraph(text).lines(width), is_right_to_left: reads_right_to_left(text) }
}
