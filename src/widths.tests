fn steps(text: Str) -> Branch {
  Branch { body: text.lines().map(line => Statement.step(line)) }
}

test "columns are equal when that costs nothing" {
  expect choose([steps("a"), steps("b\nc")], Minimum { width: 6 }, 40) == [20, 20]
  expect choose([steps("a"), steps(""), steps("c")], Minimum { width: 6 }, 30) == [10, 10, 10]
}

test "a wordy branch takes room from an empty one, down to the minimum" {
  expect choose([steps("one two three four five six"), steps("")], Minimum { width: 6 }, 34)
    == [28, 6]
  expect choose([steps(""), steps("a ".repeat(300).trim())], Minimum { width: 6 }, 34) == [6, 28]
}

test "a word is kept whole even if that takes more rows" {
  // At [5, 15] the columns would take two rows, but "average" would be cut.
  expect choose(
    [steps("average"), steps("aaaa bbbb cccc\naaaa bbbb cccc")],
    Minimum { width: 5 },
    20,
  )[0] >= 8
}

test "a word that's cut at any width doesn't make the chart taller, just to be in fewer pieces" {
  // At [11, 13] the word would be in two pieces and not three, but there would be six rows.
  expect choose(
    [steps("internationalization"), steps("aaaa bbbb cccc\n".repeat(3))],
    Minimum { width: 5 },
    24,
  ) == [9, 15]
}
