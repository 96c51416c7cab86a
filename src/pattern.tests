fn parsed(pattern: Str) -> Pattern { Pattern.parse(pattern) else panic("not a pattern") }
fn words(pattern: Str, line: Str) -> Text? { parsed(pattern).words_in(Folded(line)) }

test "case, extra spaces and a final colon don't matter, and the words are kept as written" {
  expect words("else if ... then", "ELSE  If  Name  = \"Jo\"  Then :") == "Name  = \"Jo\""
  expect words("für ...", "FÜR jedes Ü") == "jedes Ü"
  expect words("için ...", "İÇİN x") == "x"
  expect words("jusqu'à …", "jusqu’à demain") == "demain"
  expect words("else", "Else:") == "Else"
}

test "a keyword is a whole word" {
  expect words("if ...", "iffy = 3") is none
  expect words("if ... then", "if strengthen") is none
  expect words("if ...", "if") is none
  expect words("if ... then", "if then") is none
  expect words("else", "else x") is none
  expect words("if ...", "if(x)") == "(x)"
}

test "a keyword may come last, or have no space beside it" {
  expect words("... ise", "x > 3 ise") == "x > 3"
  expect words("もし...ならば", "もし雨ならば") == "雨"
}

test "a pattern has a keyword, and at most one gap" {
  expect Pattern.parse(each("", "...", " … ", "for ... to ...")) is none
}

test "a line may go on after its keyword has ended" {
  expect parsed("if ... then").ends_early_in(Folded("if x then print x"))
  expect parsed("else").ends_early_in(Folded("else: print x"))
  expect not parsed("if ... then").ends_early_in(Folded("if x then"))
  expect not parsed("if ...").ends_early_in(Folded("if x and y"))
  expect not parsed("else").ends_early_in(Folded("elsewhere = 3"))
}

test "any pattern can be tried on any line" (pattern: Text, line: Text) {
  found = Pattern.parse(pattern) else return
  _ = found.ends_early_in(Folded(line))
  if found.words_in(Folded(line)) is some(kept) { expect line.contains(kept) }
}
