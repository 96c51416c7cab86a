// Splits a file that the teacher wrote into the lines that say something.
import unicode
import ./mistake { Mistake }

// `text` has no space at either end, and isn't empty.
pub data Line { number: Int, indent: Text, text: Text }

// Such as a byte-order mark, a direction mark or a zero-width space.
fn is_unseen(c: Char) -> Bool {
  unicode.category(c) == :format and unicode.is_default_ignorable(c)
}

fn takes_room(space: Char) -> Bool { space == '\t' or unicode.category(space) == :space_separator }

fn is_control(c: Char) -> Bool {
  unicode.category(c) is :control | :line_separator | :paragraph_separator
}

// Leaves out blank lines and comments, and turns a tab inside a line into a space.
pub fn lines(file: Str) -> List<Line> {
  var found = List<Line>()
  for index, line in file.lines() {
    number = index + 1
    (lead, rest) = unicode.split_prefix_where(line, c => c.is_space() or is_unseen(c))
    indent = unicode.split_where(lead, c => not takes_room(c)).join("")
    text = unicode.trim(rest).replace("\t", " ")
    if text.chars.any(is_control) {
      fail Mistake {
        line: number,
        message: "this line has a control character, which can't be drawn",
      }
    }

    if text.is_empty() or text.starts_with("#") or text.starts_with("//") { continue }
    found.push(Line { number, indent, text: unicode.nfc(text) })
  }

  found
}
