// Splits a file that the teacher wrote into the lines that say something.
import unicode
import ./mistake { Mistake }
import ./seen { Seen, is_unseen }

// `text` has no space at either end, and isn't empty.
pub data Line { number: Int, indent: Text, text: Text }

fn is_blank(c: Char) -> Bool { c.is_space() or is_unseen(c) }

fn takes_room(space: Char) -> Bool { space == '\t' or unicode.category(space) == :space_separator }

fn is_control(c: Char) -> Bool {
  unicode.category(c) is :control | :line_separator | :paragraph_separator
}

fn is_comment(line: Seen) -> Bool { line.text.starts_with("#") or line.text.starts_with("//") }

// Leaves out blank lines and comments, and turns a tab inside a line into a space.
pub fn lines(file: Str) -> List<Line> {
  var found = List<Line>()
  for index, line in file.lines() {
    number = index + 1
    (lead, rest) = unicode.split_prefix_where(line, is_blank)
    indent = unicode.split_where(lead, c => not takes_room(c)).join("")
    spaced = rest.replace("\t", " ")
    (content, tail) = unicode.split_suffix_where(spaced, is_blank)
    if content.chars.any(is_control) {
      fail Mistake {
        line: number,
        message: "this line has a control character, which can't be drawn",
      }
    }

    if content.is_empty() or is_comment(Seen(content)) { continue }
    text = unicode.trim(content + unicode.split_where(tail, is_control).join(""))
    found.push(Line { number, indent, text: unicode.nfc(text) })
  }

  found
}
