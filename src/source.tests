test "blank lines and comments are left out, but counted" {
  expect lines("\u{feff}# note\r\n\r\n\tread\tn \r\n  // note\n\u{3000}a # b") == [
    Line { number: 3, indent: "\t", text: "read n" },
    Line { number: 5, indent: "\u{3000}", text: "a # b" },
  ]
}

expect lines("a\nb\u{1b}c") fails Mistake { line: 2, .. }
expect lines("# a\rb") fails Mistake { line: 1, .. }

test "a mark that can't be seen doesn't hide a line's indentation" {
  expect lines("while x\n\u{200f}  a").map(line => line.indent) == ["", "  "]
}

test "a statement isn't lost in a comment that a line separator ends" {
  expect lines("# note\u{2028}print x") fails Mistake { line: 1, .. }
}

// What may come before a line's text, and the room that an editor shows for it.
table Lead        | text: Str  | seen: Str {
  space           | " "        | " "
  tab             | "\t"       | "\t"
  no_break_space  | "\u{a0}"   | "\u{a0}"
  wide_space      | "\u{3000}" | "\u{3000}"
  form_feed       | "\u{c}"    | ""
  arabic_mark     | "\u{61c}"  | ""
  zero_width      | "\u{200b}" | ""
  left_to_right   | "\u{200e}" | ""
  right_to_left   | "\u{200f}" | ""
  embedding       | "\u{202b}" | ""
  word_joiner     | "\u{2060}" | ""
  isolate         | "\u{2067}" | ""
  byte_order_mark | "\u{feff}" | ""
}

test "a line is read as it looks, whatever comes before its text" (leads: List<Lead>) {
  before = "a\n" + leads.map(lead => lead.text).join("")
  indent = leads.map(lead => lead.seen).join("")
  for text in ["", "# note", "// note"] { expect lines(before + text).size == 1 }

  // Later in a line, such marks shape its text, so they stay.
  for text in ["if x", "\\else", "הדפס f()\u{200e}", "می\u{200c}شود", "\u{600}1"] {
    expect lines(before + text)[1..] == [Line { number: 2, indent, text }]
  }
}

// These are Unicode's mandatory breaks, apart from the line feed.
test "what looks like two lines is never read as one" {
  line_break = each("\r", "\u{b}", "\u{c}", "\u{85}", "\u{2028}", "\u{2029}")
  expect lines("a\n{each("b", "# b", "// b")}{line_break}c") fails Mistake { line: 2, .. }
}
