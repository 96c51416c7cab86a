fn wrapped(text: Str, width: Int) -> Text { Paragraph(text).lines(width).join("|") }

test "lines break at spaces, and spaces inside a line are kept" {
  expect wrapped("add one to the total", 20) == "add one to the total"
  expect wrapped("add one to the total", 10) == "add one to|the total"
  expect wrapped("add one to the total", 9) == "add one|to the|total"
  expect wrapped("print \"a  b\"   twice", 12) == "print \"a  b\"|twice"
  expect Paragraph("").lines(5) == [""]
}

test "a word is cut only if it's wider than a line" {
  expect wrapped("a temperature b", 11) == "a|temperature|b"
  expect wrapped("a temperature b", 8) == "a|temperat|ure b"
  expect Paragraph("a temperature b").extent(11) == Extent { lines: 3, cuts: 0 }
  expect Paragraph("a temperature b").extent(4) == Extent { lines: 5, cuts: 1 }
}

test "an accent stays with its letter" { expect wrapped("abe\u{301}cd", 3) == "abe\u{301}|cd" }

test "Japanese breaks between characters, but not before a full stop" {
  expect wrapped("合計を表示する", 6) == "合計を|表示す|る"
  expect wrapped("合計を。表示", 6) == "合計|を。表|示"
  expect Paragraph("合計を表示する").extent(6).cuts == 0
}

table Piece | text: Str {
  space     | " "
  letter    | "a"
  word      | "total"
  long_word | "Durchschnittswert"
  accented  | "e\u{301}"
  wide      | "合"
  full_stop | "。"
  family    | "👨‍👩‍👧"
}

type Width = Int where 2 <= it <= 30

test "wrapping loses only spaces, and every line fits" (pieces: List<Piece>, width: Width) {
  whole = pieces.map(piece => piece.text).join("")
  text = whole.trim()
  lines = Paragraph(text).lines(width)
  expect lines.join("").replace(" ", "") == text.replace(" ", "")
  expect lines.all(line => unicode.display_width(line) <= width)
  expect lines.size == Paragraph(text).extent(width).lines
  expect Paragraph(text).lines(width + 1).size <= lines.size
}
