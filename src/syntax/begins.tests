// The lines below a begin continue a chart.
import ../keywords { Keywords }
import ../mistake { Mistake }
import ../parse { parse }
import ./reading { closes_nothing, line_or_tree, outcome, read_as }

test "the lines below a begin continue the chart that's open" {
  expect read_as("begin\n a\nb\nbegin\n c") == "a;b;c"
  expect read_as("algorithm f\na\nbegin\n b\nc") == "<algorithm f>a;b;c"
  expect read_as("algorithm f\n a\nbegin\n b\nc") == "<algorithm f>a;b & c"
  expect read_as("algorithm f\n a\nend\nbegin\n b") == "<algorithm f>a & b"
  expect read_as("if x\nend\nbegin\n a\ndo\nuntil y\nbegin\n b") == "x?[|];a;()until y;b"
  expect read_as("{each("Anfang", "BEGINN:")}\n a\nEnde", :de) == "a"
  expect read_as("{each("Début", "debut")}\n a\nFin", :fr) == "a"
  expect read_as("Inicio\n a\nFin", :es) == "a"
}

test "a begin takes a heading's closers, which end the chart just at the margin" {
  closer = each("end", "end algorithm", "EndFunction")
  expect read_as("begin\n a\n{closer}\nb") == "a & b"
  expect read_as("algorithm f\nbegin\n a\n{closer}\nend") == "<algorithm f>a & end"
  expect read_as("algorithm f\n begin\n  a\n {closer}\n b\n{closer}") == "<algorithm f>a;b"
  expect read_as("begin\n begin\n  a\n {closer}\n b\n{closer}") == "a;b"
  expect outcome("begin\n a\nend if") == closes_nothing(3)
}

test "a begin with nothing below it is a step" {
  expect read_as("begin\na\nend") == "begin;a;end"
  expect read_as("if x\nbegin\nwhile y\n begin") == "x?[|];begin;while y(begin)"
}

test "a begin is refused straight after a line that opens a branch or a loop, or deeper" {
  opener = each(
    "if x then",
    "if x\nthen",
    "if x\n then",
    "if x\nelse",
    "if x\nelse if y",
    "while x",
    "for x",
    "repeat",
    "switch n\n case 1",
    "if x\n while y",
    "algorithm a\n if x",
  )
  between = each("\n", "\n# note\n", "\n   ", "\n   a\n   ")
  line = (opener + between).count("\n") + 1
  expect line_or_tree("{opener}{between}begin\n    b") == "line {line}"
}

test "begins are refused beyond the limit on nesting, and use none of it" {
  begins = List.filled_by(1001, at => " ".repeat(at) + "begin\n")
  margin = " ".repeat(1000)
  deepest = "{margin}if x\n" + "{margin}else if y\n".repeat(999)
  expect parse(begins[..1000].join("") + deepest, Keywords.of(:en)).size == 1
  expect read_as(begins.join("") + "{margin} a") fails Mistake { line: 1001, .. }
}
