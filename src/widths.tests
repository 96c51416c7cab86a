fn steps(text: Str) -> Branch {
  Branch { body: text.lines().map(line => Statement.step(line)) }
}

fn chosen(branches: [Branch], minimum: Minimum, width: Int) -> List<Int> {
  choose(branches, minimum, width, spare_rows: 0).map(share => share.width)
}

test "columns are equal when that costs nothing" {
  expect chosen([steps("a"), steps("b\nc")], Minimum { width: 6 }, 40) == [20, 20]
  expect chosen([steps("a"), steps(""), steps("c")], Minimum { width: 6 }, 30) == [10, 10, 10]
}

test "a wordy branch takes room from an empty one, down to the minimum" {
  expect chosen([steps("one two three four five six"), steps("")], Minimum { width: 6 }, 34)
    == [28, 6]
  expect chosen([steps(""), steps("a ".repeat(300).trim())], Minimum { width: 6 }, 34) == [6, 28]
}

test "a word is kept whole even if that takes more rows" {
  // At [5, 15] the columns would take two rows, but "average" would be cut.
  expect chosen(
    [steps("average"), steps("aaaa bbbb cccc\naaaa bbbb cccc")],
    Minimum { width: 5 },
    20,
  )[0] >= 8
}

test "a word that's cut at any width doesn't make the chart taller, just to be in fewer pieces" {
  // At [11, 13] the word would be in two pieces and not three, but there would be six rows.
  expect chosen(
    [steps("internationalization"), steps("aaaa bbbb cccc\n".repeat(3))],
    Minimum { width: 5 },
    24,
  ) == [9, 15]
}

const narrowing = Minimum { width: 13, narrows_empty: true }

fn case_of(label: Str, text: Str) -> Branch { Branch { ..steps(text), label } }

test "a narrow empty column is 5 wide on either side, and the others share the rest" {
  expect chosen([steps("a"), steps("")], narrowing, 85) == [80, 5]
  expect chosen([steps(""), steps("a")], narrowing, 85) == [5, 80]
  expect chosen([steps(""), steps("a"), steps(""), steps("b")], narrowing, 50) == [5, 20, 5, 20]
  expect chosen([steps("a"), steps("")], Minimum { ..narrowing, width: 5 }, 85) == [80, 5]
}

test "empty columns with no other beside them share the whole width" {
  expect chosen([steps(""), steps("")], narrowing, 84) == [42, 42]
  expect chosen([steps(""), steps("")], narrowing, 13) == [6, 7]
}

test "an empty case is just wide enough to keep its label's words whole, if there's room" {
  cases = [case_of("1", "a\nb\nc\nd"), case_of("2", ""), case_of("otherwise", "")]
  expect chosen(cases, narrowing, 85) == [70, 5, 10]
  expect chosen(cases, narrowing, 28) == [13, 5, 10]
  expect chosen(cases, narrowing, 27) == [17, 5, 5]
}

test "an empty case's label wraps only as far as the tallest column reaches, wherever that is" {
  (rows, expected) = each((1, 15), (2, 10), (3, 5))
  (tall, short, empty) =
    (case_of("1", "a\n".repeat(rows)), case_of("2", "b"), case_of("aaaa bbbb cccc", ""))
  expect chosen([tall, short, empty], narrowing, 85)[2] == expected
  expect chosen([tall, empty, short], narrowing, 85)[1] == expected
  expect chosen([empty, short, tall], narrowing, 85)[0] == expected
}
