import ./samples { Unseen, keywords_in }

test "each built-in language has every keyword and label" {
  language = each(Language.all)
  keywords = Keywords.of(language)
  for role in Role.all {
    // Only English has a "next".
    expect keywords.rules.any(rule => rule.role == role) == (role != :next or language == :en)
  }

  Labels { yes, no, other, part } = keywords.labels
  expect yes != "" and no != "" and other != "" and part != ""
}

test "the longest keyword wins" {
  expect Keywords.of(:en).find(Folded("if x then")) == Match { role: :decision, words: "x" }
  expect Keywords.of(:en).find(Folded("format the date")) is none
  expect Keywords.of(:es).find(Folded("si no"))?.role == :otherwise
  expect Keywords.of(:es).find(Folded("si no llueve"))
    == Match { role: :decision, words: "no llueve" }
  expect Keywords.of(:es).find(Folded("si no, si llueve"))
    == Match { role: :next_decision, words: "llueve" }
}

test "a file replaces the roles that it names, and leaves the others" {
  keywords = keywords_in("if = se ... allora | case ...\nYes = sì")
  expect keywords.find(Folded("se piove allora")) == Match { role: :decision, words: "piove" }
  expect keywords.find(Folded("if x")) is none
  expect keywords.find(Folded("case x"))?.role == :decision
  expect keywords.find(Folded("while x"))?.role == :while_loop
  expect keywords.labels.yes == "sì" and keywords.labels.no == "no"
}

test "a mistake in a keyword file is reported with its line" {
  bad = each(
    "wenn",
    "yes =",
    "whilst = mentre ...",
    "while = altro ...",
    "if = se",
    "if = se ... |",
    "for = da ... a ...",
    "else = altrimenti ...",
    "until = MENTRE ...",
    "end = fine ...",
    "begin = inizio ...",
    "then = allora ...",
    "next = prossimo ...",
  )
  expect keywords_in("while = mentre ...\n{bad}") fails Mistake { line: 2, .. }
}

test "a character that takes no room changes no keyword, and no mistake" {
  unseen = each(Unseen.all)
  for line in ["else if = a ... b: | c…", "for = fu\u{308}r  ...", "// note", "else = a\r\n"] {
    expected = keywords_in(line)
    for marked in unseen.put_in(line) { expect keywords_in(marked) == expected }
  }

  for line in ["yes = ", "if = ...", "if = a ... | ", "else = a ...", "no = a\nno = b"] {
    _ = keywords_in(line) catch mistake {
      for marked in unseen.put_in(line) { expect keywords_in(marked) fails mistake }
      continue
    }

    panic("each of these is a mistake")
  }
}

test "a label keeps the characters that take no room, if they touch it" {
  expect keywords_in("yes\u{200e} =\u{200e} \u{200f}כן!\u{200f} \u{200e}").labels.yes
    == "\u{200f}כן!\u{200f}"
}
