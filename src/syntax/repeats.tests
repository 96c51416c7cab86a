// A bare repeat or do is tested at its foot, or is endless, or is refused for having no test.
import ../mistake { Mistake }
import ../samples { keywords_in }
import ./languages { forms_in, keyword_files, line_in }
import ./reading { no_test, outcome, read_as, read_with }

test "a repeat is tested at its end, or not at all" {
  expect read_as("repeat\n  a\nuntil x") == "(a)until x"
  expect read_as("do\n  a\nwhile x\nb") == "(a)while x;b"
  expect outcome("repeat\n  a\nwhile x\n  b") == no_test(1)
}

test "in any language, a repeat with no test needs a closer just if a statement follows it" {
  (_, file) = keyword_files[each(0..keyword_files.size)]
  keywords = keywords_in(file)
  end = forms_in(file, "end").first() else "end"
  begin = forms_in(file, "begin").first() else "begin"
  statements: List<Text> = ["b", "\\{end}", "next", "{begin}\n b", line_in(file, "while") + "\n b"]
    + ["if", "switch", "repeat"].map(key => line_in(file, key))
    + forms_in(file, "for")
  for repeat in forms_in(file, "repeat") {
    (top, endless) = ("z\n{repeat}\n a\n", "z;{repeat}(a)")
    expect outcome(top, keywords) == endless
    expect outcome("{repeat}\nb", keywords) == no_test(1)
    for statement in statements {
      expect outcome(top + statement, keywords) == no_test(2)
      expect outcome("{top}{end}\n{statement}", keywords)
        == "{endless};{read_with(statement, keywords)}"
    }
  }
}

test "a repeat with no test is endless if it's last in its block or its chart" {
  expect read_as("if x\n do\n  a\nelse\n do\nb") == "x?[do(a)|do()];b"
  expect read_as("function f\ndo\n a\nend function\nb") == "<function f>do(a) & b"
  expect read_as(" do\n  a\n function f") == "do(a) & <function f>"
  expect read_as("function f\n do\n  a\nbegin\n b") == "<function f>do(a);b"
  expect read_as("repeat forever\n a\nb") == "repeat forever(a);b"
  expect outcome("while x\n do\n function keys are off") == no_test(2)
}

test "a line that's no statement is reported itself, even after a repeat with no test" {
  line = each("else", "else if x", "case 1", "end if", "end function", " b")
  expect read_as("do\n  a\n{line}") fails Mistake { line: 3, .. }
}
