fn parsed(pattern: Str) -> Pattern { Pattern.parse(pattern) else panic("not a pattern") }
fn words(pattern: Str, line: Str) -> Text? { parsed(pattern).words_in(Folded(line)) }

test "case, extra spaces and a final colon don't matter, and the words are kept as written" {
  expect words("else if ... then", "ELSE  If  Name  = \"Jo\"  Then :") == "Name  = \"Jo\""
  expect words("für ...", "FÜR jedes Ü") == "jedes Ü"
  expect words("için ...", "İÇİN x") == "x"
  expect words("jusqu'à …", "jusqu’à demain") == "demain"
  expect words("else", "Else:") == "Else"
}

test "a keyword is a whole word" {
  expect words("if ...", "iffy = 3") is none
  expect words("if ... then", "if strengthen") is none
  expect words("if ...", "if") is none
  expect words("if ... then", "if then") is none
  expect words("else", "else x") is none
  expect words("if ...", "if(x)") == "(x)"
}

test "a keyword may come last, or have no space beside it" {
  expect words("... ise", "x > 3 ise") == "x > 3"
  expect words("もし...ならば", "もし雨ならば") == "雨"
}

test "a pattern has a keyword, and at most one gap" {
  expect Pattern.parse(each("", "...", " … ", "for ... to ...")) is none
}

test "a line may go on after a pattern's ending" {
  expect parsed("if ... then").has_text_after_ending_in(Folded("if x then print x").chars)
  expect not parsed("if ... then").has_text_after_ending_in(Folded("if x then").chars)
  expect not parsed("if ...").has_text_after_ending_in(Folded("if x and y").chars)
}

fn separator(pattern: Str, line: Str) -> Separator? {
  parsed(pattern).separator_in(Folded(line).chars)
}

test separator {
  "else", "else print x"  => :space
  "else", "else: print x" => :comma_or_colon
  "then", "then(x)"       => :bracket
  "then", `then"x"`       => :quote
  "else", "else:"         => none
  "else", "elsewhere = 3" => none
}

test "any pattern can be tried on any line" (pattern: Text, line: Text) {
  found = Pattern.parse(pattern) else return
  _ = found.has_text_after_ending_in(Folded(line).chars)
  _ = found.separator_in(Folded(line).chars)
  if found.words_in(Folded(line)) is some(kept) { expect line.contains(kept) }
}
