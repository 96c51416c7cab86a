test "a mark that can't be seen doesn't hide a line's indentation" {
  expect lines("while x\n\u{200f}  a").map(line => line.indent) == ["", "  "]
}

test "a statement isn't lost in a comment that a line separator ends" {
  expect lines("# note\u{2028}print x") fails Mistake { line: 1, .. }
}
