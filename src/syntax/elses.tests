// Which if an else belongs to, and when a line that begins as an else does is refused.
import ../keywords { Keywords }
import ../mistake { Mistake }
import ../samples { keywords_in }
import ./languages { decision_in, forms_in, japanese, keyword_files, line_in, with_else }
import ./reading { outcome, read_as, read_with, refused }

test "an else belongs to the if at its own indentation" {
  expect read_as("if x\n  if y\n    a\nelse\n  b") == "x?[y?[a|]|b]"
  expect read_as("if x\n  a\nelse if y\n  b\nelse\n  c") == "x?[a|y?[b|c]]"
}

test "caso contrario is a Spanish else" {
  expect read_as("si x\n a\nCaso Contrario:\n b", :es) == "x?[a|b]"
  expect read_as("según n\ncaso 1\ncaso contrario\n b", :es) == "n![1:|otro caso:b]"
}

// ---- With a step after it

test "an else's step isn't drawn after its decision" {
  expect read_as("si x\n  a\nsi no, escribir b", :es) fails Mistake { line: 3, .. }
  expect read_as("if x\n  a\nelse： b") fails Mistake { line: 3, .. }
  expect read_as("si x\n  a\nsi no entonces\n  b", :es) == "x?[a|b]"
}

test "in any language, a step that a comma or a colon joins to an else is refused" {
  pause = each(":", ": ", "：", "：\u{3000}", ",", ", ", "，", "、")
  below = each("", "\n  c")
  for (_, file) in keyword_files {
    keywords = keywords_in(file)
    for form in forms_in(file, "else") {
      text = decision_in(file) + form
      expect read_with(text + "\n  b", keywords) == "x?[a|b]"
      for step in forms_in(file, "for") + ["b"] {
        expect read_with(text + pause + step + below, keywords) fails Mistake { line: 3, .. }
      }
    }
  }
}

test "in any language, an else with a step is refused alike after an if and in a switch" {
  pause = each(" ", ":", ": ", " : ", "：", ", ", "、")
  for (_, file) in keyword_files {
    keywords = keywords_in(file)
    switch = "{line_in(file, "switch")}\n {line_in(file, "case")}\n "
    for form in forms_in(file, "else") {
      for above in [decision_in(file), switch, switch.replace("\n ", "\n")] {
        expect outcome(above + form + pause + "b", keywords) == refused(3)
      }
    }

    expect outcome(switch + "b", keywords) == "line 3: a switch holds only cases, and then one else"
  }
}

test "in a switch, an else with its step is reported as the place where it stands has it" {
  (above, spaced, joined) = each(
    ("", Text("line 2: a switch begins with a case"), Text("line 2: a switch begins with a case")),
    (" 1の場合\n", refused(3), refused(3)),
    (" 1の場合\n 否则\n", refused(4), "line 4: a switch holds only cases, and then one else"),
  )
  expect outcome("xによって分ける\n{above} 否则 b", with_else("否则")) == spaced
  expect outcome("xによって分ける\n{above} 否则b", with_else("否则")) == joined
}

test "an else that's also a loop with its step is reported as a loop just inside a switch" {
  (above, owner) = each(
    ("if x\n a\n", "branch"),
    ("switch x\ncase 1\n", "branch"),
    ("switch x\n case 1\n ", "loop"),
  )
  expect outcome("{above}else 3 times: b", keywords_in("for = ... times")) == refused(3, owner)
}

// ---- Lines that may be an if or a case too

test "a Spanish condition may begin with no, even after another decision" {
  expect read_as("si x\n  a\nsi no llueve\n  b", :es) == "x?[a|];no llueve?[b|]"
}

test "a then on its own line shows that a Spanish line is an if" {
  expect read_as("si x\n a\nsi no llueve\nentonces\n b", :es) == "x?[a|];no llueve?[b|]"
}

test "a line that may be an else or an if is refused just if nothing shows it to be an if" {
  (above, could_be_else) = each(
    ("", false),
    ("si x\n", true),
    ("si x\n a\n", true),
    ("si x\n a\nsi no, si y\n a\n", true),
    ("si x\n si y\n  a\n si no\n  a\n", true),
    ("mientras x\n si y\n ", true),
    ("si x\n ", false),
    ("si x\n a\na\n", false),
    ("si x\n a\nsi no\n a\n", false),
    ("mientras x\n si y\n", false),
    ("según x\n caso 1\n", false),
  )
  (question, begins_as_else) =
    each(("no b", true), ("NO  b", true), (`no "b entonces"`, true), ("nota b", false))
  (ending, has_then) = each(("", false), (":", false), (" entonces", true), (" entonces:", true))
  (below, has_body) = each(("", false), ("\nc", false), ("\n   # c", false), ("\n   c", true))
  text = "{above}si @{ending}{below}"
  expected = if could_be_else and begins_as_else and not has_then and not has_body {
    refused(above.count("\n") + 1)
  } else {
    read_as(text, :es).replace("@", question)
  }

  expect outcome(text.replace("@", question), Keywords.of(:es)) == expected
}

test "a keyword file's else may begin as its if does" {
  keywords = keywords_in("if = se ... | se ... allora\nelse = se no")
  expect outcome("se x\n a\nse no scrivi x", keywords) == refused(3)
  expect outcome("se x\n a\nse no piove allora", keywords) == "x?[a|];no piove?[|]"
}

test "a case may begin as an else does, if it has steps below it" {
  expect read_as("switch n\n case else b\n  a\n case elsewhere")
    == "n![else b:a|elsewhere:|otherwise:]"
}

// ---- Chinese and Japanese, which need no space

// What leads up to a line, with @ for the else.
table Lead     | text: Str                         | takes_else: Bool {
  nothing      | ""                                | false
  empty_yes    | "もしxならば\n"                   | true
  yes          | "もしxならば\n a\n"               | true
  else_if      | "もしxならば\n@もしyならば\n a\n" | true
  inner_if     | "3回繰り返す\n もしxならば\n "    | true
  inner_case   | "xによって分ける\n 1の場合\n "    | true
  level_case   | "xによって分ける\n1の場合\n a\n"  | true
  in_yes       | "もしxならば\n "                  | false
  after_step   | "もしxならば\na\n"                | false
  after_else   | "もしxならば\n@\n"                | false
  after_closer | "もしxならば\nend\n"              | false
  first_case   | "xによって分ける\n "              | false
  after_cases  | "xによって分ける\n1の場合\n@\n"   | false
}

test "a line that goes on from a Chinese or Japanese else is refused just where an else could be" {
  (form, needs_space) = each(
    ("そうでなければ", false),
    ("否则", false),
    ("エルス", false),
    ("アザー", false),
    ("아니면", true),
    ("else", true),
    ("他else", true),
  )
  keywords = with_else(form)
  roles = ["if", "switch", "case", "while", "for", "repeat", "until", "heading"]
  for rest in roles.map(key => "b" + line_in(japanese, key)) + ["b", "b:", "\u{200b}b"] {
    for lead in Lead.all {
      above = lead.text.replace("@", form)
      for below in ["", "\n   c"] {
        // Otherwise the line is read as it would be if it began with any other word.
        expected = if lead.takes_else and not needs_space {
          refused(above.count("\n") + 1)
        } else {
          outcome(above + "語" + rest + below, keywords).replace("語", form)
        }

        expect outcome(above + form + rest + below, keywords) == expected
      }
    }
  }
}

test "an else if, a longer else or a step with a backslash may begin with a Japanese else" {
  expect read_with("もしxならば\n否则もしyならば\n a", with_else("否则")) == "x?[|y?[a|]]"
  expect read_with("if x\n否则的话\n a", keywords_in("else = 否则 | 否则的话")) == "x?[|a]"
  expect read_with("もしxならば\n\\否则b", with_else("否则")) == "x?[|];否则b"
}
