// Splits a file that the teacher wrote into the lines that say something.
import unicode
import ./mistake { Mistake }

// `text` has no space at either end, and isn't empty.
pub data Line { number: Int, indent: Text, text: Text }

// Leaves out blank lines and comments, and turns a tab inside a line into a space.
pub fn lines(file: Str) -> List<Line> {
  var found = List<Line>()
  for index, line in file.trim_prefix("\u{feff}").lines() {
    number = index + 1
    (indent, rest) = unicode.split_prefix_where(line, c => c.is_space())
    text = unicode.trim(rest).replace("\t", " ")
    if text.chars.any(c => unicode.category(c).label == "Cc") {
      fail Mistake {
        line: number,
        message: "this line has a control character, which can't be drawn",
      }
    }

    if text.is_empty() or text.starts_with("#") or text.starts_with("//") { continue }
    found.push(Line { number, indent, text: unicode.nfc(text) })
  }

  found
}

test "blank lines and comments are left out, but counted" {
  expect lines("\u{feff}# note\r\n\r\n\tread\tn \r\n  // note\n\u{3000}a # b") == [
    Line { number: 3, indent: "\t", text: "read n" },
    Line { number: 5, indent: "\u{3000}", text: "a # b" },
  ]
}

expect lines("a\nb\u{1b}c") fails Mistake { line: 2, .. }
expect lines("# a\rb") fails Mistake { line: 1, .. }
