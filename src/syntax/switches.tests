// A switch's cases, level or indented, and its column for the other cases.
import unicode
import ../keywords { Keywords }
import ../mistake { Mistake }
import ../samples { Unseen, keywords_in }
import ./colons { Ending, Piece }
import ./languages { forms_in, keyword_files, line_in, with_else }
import ./reading { line_or_tree, outcome, read_as, read_with, refused }
import ./writer { CaseLine }

test "a switch always has a branch for the other cases" {
  expect read_as("switch n\n  case 1:\n    a\n  case 2\n  default:\n    b")
    == "n![1:a|2:|otherwise:b]"
  expect read_as("je nach n\n  fall 1\n    a", :de) == "n![1:a|sonst:]"
}

test "cases may be level with their switch, which ends at the first line that's no case or else" {
  expect read_as("switch n\ncase 1\n a\ncase 2\nelse\n b\nc") == "n![1:a|2:|otherwise:b];c"
  expect read_as("switch n\ncase 1\n switch m\n case 2\nelse\n a")
    == "n![1:m![2:|otherwise:]|otherwise:a]"
  expect read_as("switch n\ncase 1\n2:\n3: a") == "n![1:|otherwise:];2:;3: a"
  expect read_as("switch n\ncase 1\nelse\ndefault = 0") == "n![1:|otherwise:];default = 0"

  (text, line) = each(
    ("switch n\ncase 1\na\ncase 2", 4),
    ("switch n\ncase 1\nelse\ncase 2", 4),
    ("switch n\ncase 1\nend\nelse", 4),
    ("switch n\n case 1\ncase 2", 3),
    ("switch n\ncase 1\n case 2", 3),
    ("switch n\nelse", 2),
    ("switch n\n1:\n a", 2),
    ("switch n\ncase 1: a", 2),
    ("switch n\ncase 1\nbegin\n a", 3),
  )
  expect line_or_tree(text) == "line {line}"
}

// ---- Labels without a keyword

test "among indented cases, a label with a colon is read just as it is after case" (
  pieces: List<Piece>,
  ending: Ending,
  unseen: Unseen,
  has_body: Bool,
) {
  keywords = Keywords.of(:en)
  above = "switch n\n" + each("", " case 0\n")
  words = "x" + pieces.first_items(3).map(piece => piece.text).join("") + ending.text
  label = words + each(":", " ：", "::", "{unseen.char}:{unseen.char}")
  below = if has_body { "\n  a" } else { "" }
  expect outcome("{above} {label}{below}", keywords)
    == outcome("{above} case {label}{below}", keywords)
}

test "among indented cases, a step on a label's line is refused" {
  above = "switch n\n" + each("", " 0:\n")
  text = above + " " + each("1: print x", "1, 2 ： a") + each("", "\n  b")
  expect outcome(text) == refused(above.count("\n") + 1)
}

test "a line with a keyword or a backslash, or without words or a final colon, is no label" {
  line = each("\\1:", "if x:", "end:", "next:", "else b:", "repeat 3 times: a:", ":", "1", "10:30")
  expect read_as("switch n\n 0:\n {line}\n  a") fails Mistake { line: 3, .. }
  expect read_as("switch n\n 0:\n else\n 1:") fails Mistake { line: 4, .. }
  expect read_as("switch n\n next week:\n  1:") == "n![next week:1:|otherwise:]"
}

// ---- A case with the label of the other cases

// A line in a switch.
type Arm = choice | otherwise | other_case | step

test "in any language, a case with the label of the other cases is read as its switch's else" (
  arms: List<(Arm, Bool)>,
  cases: CaseLine,
  is_upper: Bool,
  unseen: Unseen?,
) {
  for (_, file) in keyword_files {
    keywords = keywords_in(file)
    other = forms_in(file, "other")[0]
    mark = unseen.map(it => "{it.char}") else ""
    label = mark + (if is_upper { unicode.upper(other).replace(" ", "  ") } else { other }) + mark
    other_case = if cases == :label {
      "{label}:"
    } else {
      forms_in(file, "case")[0].replace("...", label)
    }

    indent = if cases == :level { "" } else { " " }
    var text = line_in(file, "switch")
    for (arm, has_body) in arms.first_items(4) {
      line: Text = match arm {
        :choice => line_in(file, "case")
        :otherwise => line_in(file, "else")
        :other_case => "@"
        :step => "b"
      }

      text.add("\n{indent}{line}" + (if has_body { "\n  a" } else { "" }))
      expect line_or_tree(text.replace("@", other_case), keywords)
        == line_or_tree(text.replace("@", line_in(file, "else")), keywords)
    }
  }
}

test "a case whose label only resembles that of the other cases is an ordinary one" {
  label = each(`"otherwise"`, "(otherwise)", "otherwise b", "other", "default", "sonst")
  expect read_as("switch n\n case 1\n case {label}\n  a") == "n![1:|{label}:a|otherwise:]"
  expect read_with("switch n\n case otherwise\n case Rest\n  a", keywords_in("other = rest"))
    == "n![otherwise:|rest:a]"
}

test "a case with the label of the other cases is no else for an if" {
  expect read_as("if x\n a\ncase otherwise\n b") fails Mistake { line: 3, .. }
}

test "a case with the label of the other cases may begin with a Japanese else" {
  indent = each("", " ")
  text = "xによって分ける\n{indent}1の場合\n{indent}その他の場合\n  a"
  expect read_with(text, with_else("その他")) == "x![1:|その他:a]"
}

test "the label of the other cases may have a colon in it, even with no steps below it" {
  keywords = keywords_in("other = rest: any")
  expect read_with("switch n\n case 1\n {each("case rest: any", "rest: any:")}", keywords)
    == "n![1:|rest: any:]"
}
