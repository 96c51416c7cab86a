// Breaks a statement into lines. Widths are in characters of a fixed-width font, where an East
// Asian character counts as two.
import unicode

// One character as a reader sees it, with its accents. `start` and `end` are byte offsets.
data Glyph { start: Size, end: Size, width: Int, is_space: Bool, starts_word: Bool }

// A text that's measured once, so that it can be tried at many widths.
pub type Paragraph { text: Str, glyphs: List<Glyph>, width: Int }

// The size of a wrapped text, and how many of its lines end in the middle of a word.
pub data Extent { lines: Int, cuts: Int }

// Chinese and Japanese break between any two characters, except next to these.
const never_first = "、。，．：；！？）」』】〉》ー,.:;!?)]"
const never_last = "（「『【〈《(["

fn can_break_between(before: Str, after: Str) -> Bool {
  if after == " " { return false }
  if before == " " { return true }
  if never_last.contains(before) or never_first.contains(after) { return false }
  before.chars.any(is_wide) or after.chars.any(is_wide)
}

pub fn is_wide(c: Char) -> Bool { unicode.char_width(c) == 2 }

pub fn Paragraph.new(text: Str) -> Paragraph {
  var glyphs = List<Glyph>(), start = 0
  for glyph in unicode.graphemes(text) {
    glyphs.push(Glyph {
      start,
      end: start + glyph.size,
      width: unicode.display_width(glyph),
      is_space: glyph == " ",
      starts_word: glyphs.last() is some(last)
        and can_break_between(text[last.start..last.end], glyph),
    })

    start += glyph.size
  }

  Paragraph { text, width: glyphs.sum(glyph => glyph.width), glyphs }
}

// Returns the glyph that begins the line after the one that begins at `first`. Spaces may hang over
// the end of a line, since they aren't drawn there. A word is cut only if it's wider than a line.
fn Paragraph.next_line(self, first: Size, width: Int) -> Size {
  var used = 0, last_word = first
  for at in first..@glyphs.size {
    glyph = @glyphs[at]
    if glyph.starts_word { last_word = at }
    used += glyph.width
    if used > width and at > first and not glyph.is_space {
      return if last_word > first { last_word } else { at }
    }
  }

  @glyphs.size
}

pub fn Paragraph.extent(self, width: Int) -> Extent {
  if @width <= width { return Extent { lines: 1, cuts: 0 } }

  var extent = Extent { lines: 0, cuts: 0 }, first = 0
  while first < @glyphs.size {
    if first > 0 and not @glyphs[first].starts_word { extent.cuts += 1 }
    extent.lines += 1
    first = @next_line(first, width)
  }

  extent
}

// An empty text takes one blank line.
pub fn Paragraph.lines(self, width: Int) -> List<Text> {
  if @width <= width { return [@text] }

  var lines = List<Text>(), first = 0
  while first < @glyphs.size {
    next = @next_line(first, width)
    lines.push(@text[@glyphs[first].start..@glyphs[next - 1].end].trim_end())
    first = next
  }

  lines
}
