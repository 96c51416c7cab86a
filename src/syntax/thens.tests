// A then may end its if's line, or have a line of its own. No step can follow it on either.
import unicode
import ../keywords { Keywords }
import ../mistake { Mistake }
import ../samples { keywords_in }
import ./languages { decision_in, forms_in, keyword_files, line_in }
import ./reading { closes_nothing, line_or_tree, outcome, read_as, read_with, refused }

// ---- On the line of its if

test "a then isn't drawn as part of the question" {
  expect read_as("if x\n  a\nelif y then b") fails Mistake { line: 3, .. }
  expect read_as("if x\n  a\nelif y then\n  b") == "x?[a|y?[b|]]"
  expect read_as("if(x)then a") fails Mistake { line: 1, .. }
}

test "in any language, an if or an else if may end in any of the ways that an if does" {
  is_tight = each(false, true)
  for (_, file) in keyword_files {
    keywords = keywords_in(file)
    endings = forms_in(file, "if").map(form => Text(form.cut_text("...").1 else ""))
    for (key, tree) in [("if", "x?[a|];(y)?[b|]"), ("else if", "x?[a|(y)?[b|]]")] {
      for form in forms_in(file, key) {
        for ending in endings {
          var line = form.cut_text("...").0 + "(y)" + ending
          if is_tight { line = line.replace(" (", "(").replace(") ", ")") }
          text = decision_in(file) + line
          expect read_with(text + "\n  b", keywords) == tree

          if ending.is_empty() { continue }
          for step in [" b", ", b", ":b", "：b"] {
            expect read_with(text + step, keywords) fails Mistake { line: 3, .. }
          }
        }
      }
    }
  }
}

// Pieces of a question, in which @ stands for the language's "then", with any space before it.
table Clause     | text: Str | has_step: Bool {
  word           | " é"      | false
  quoted         | ` "a@ b"` | false
  quoted_at_end  | ` "a@"`   | false
  step           | "@ b"     | true
  comma_step     | "@, b"    | true
  colon_step     | "@:b"     | true
  quoted_step    | `@"b"`    | true
  bracketed_step | "@(b)"    | true
  after_bracket  | " (a)@ b" | true
  single_quoted  | " 'a@ b'" | true
}

test "in any language, an if is refused just if it goes on after a then, and doesn't end with one" (
  clauses: List<Clause>,
  has_odd_quote: Bool,
  ends_with_then: Bool,
  has_final_colon: Bool,
  has_body: Bool,
) {
  written = clauses.first_items(3)
  question =
    "y" + written.map(clause => clause.text).join("") + (if has_odd_quote { ` 5"@ b` } else { "" })
  has_step = has_odd_quote or written.any(clause => clause.has_step)
  body = if has_body { "c" } else { "" }
  for (_, file) in keyword_files {
    keywords = keywords_in(file)
    for (key, tree) in [("if", "x?[a|];@"), ("else if", "x?[a|@]")] {
      for form in forms_in(file, key) {
        (start, some(then)) = form.cut_text("...") else panic("an if has a gap")
        is_an_if = has_step or ends_with_then or forms_in(file, key).has("{start}...")
        if then.is_empty() or not is_an_if { continue }
        words = question.replace("@", then)
        line = start
          + words
          + (if ends_with_then { then } else { "" })
          + (if has_final_colon { ":" } else { "" })
        expected = if has_step and not ends_with_then {
          refused(3)
        } else {
          tree.replace("@", "{words}?[{body}|]")
        }

        expect outcome("{decision_in(file)}{line}\n  {body}", keywords) == expected
      }
    }
  }
}

test "a then is a whole word, unless its language is written without spaces" {
  (forms, line, expected) = each(
    ("if ... | if ... then", "if x thence b", Text("x thence b?[|]")),
    ("if ... | if ... then", "if x > then_x + 1", "x > then_x + 1?[|]"),
    ("if ... | if ... then", "stir, then wait", "stir, then wait"),
    ("如果... | 如果...那么", "如果下雨那么带伞", refused(1)),
    ("もし...ならば", "もし雨ならば傘を持つ", refused(1)),
    ("もし...ならば", "\\もし雨ならば傘を持つ", "もし雨ならば傘を持つ"),
    ("... ise", "x > 3 ise yaz x", refused(1)),
    ("만약 ...면", "만약 화면이 크다", "만약 화면이 크다"),
    ("...면", "화면 지우기", "화면 지우기"),
  )
  expect outcome(line, keywords_in("if = {forms}")) == expected
}

// ---- On a line of its own

test "in any language, a then may have its own line, and an else be level with it or with its if" {
  (then_indent, else_indent) = each(("", ""), (" ", ""), (" ", " "))
  for (_, file) in keyword_files {
    then = forms_in(file, "then").first() else continue
    text = [
      line_in(file, "if"),
      "{then_indent}{then}",
      "   a",
      else_indent + line_in(file, "else if"),
      "{else_indent}{then_indent}{then}:",
      "   b",
      else_indent + else_indent + line_in(file, "else"),
      "   c",
      line_in(file, "end"),
      "d",
    ].join("\n")
    expect read_with(text, keywords_in(file)) == "x?[a|x?[b|c]];d"
  }

  expect read_as("if x\nthen\na") == "x?[|];a"
  expect read_as("if x\n then\n  a\nelse\n b") == "x?[a|b]"
  expect read_as("if x\n then\n elif y\n  then\n{each("", " ", "  ")}else\n   a") == "x?[|y?[|a]]"
}

test "any other line that's level with an indented then is refused" {
  above =
    each("if x\n then\n", "if x\n then\n  a\n", "if x\n then\n else\n", "if x\nelif y\n then\n")
  line = above.count("\n") + 1
  text = "{above} {each("b", "end", "then", "\\else", "else b", "if z\n  b")}"
  expect line_or_tree(text) == "line {line}"
  expect outcome("{above} end if") == closes_nothing(line)
}

test "any other then is a step" {
  expect read_as("if x then\n then\n a\nif y then\nthen") == "x?[then;a|];y?[|];then"
  expect read_as("if x\n a\n then\nelse\n then\nwhile y\nthen") == "x?[a;then|then];while y();then"
  expect read_as("if x\n \\then\nif y then\n then a") == "x?[then|];y?[then a|]"
  expect read_as("while x\n if y\nthen") == "while x(y?[|]);then"
  expect read_as("if x\nthen\n then") == "x?[then|]"
  expect read_as("if x then\nthen\n a") fails Mistake { line: 2, .. }
}

test "a then on its own line hides no step on the line of its if" {
  then = each("\nthen", "\n then")
  expect outcome("if x: print x{then}") == refused(1)
  expect outcome("if x then print x{then}\n  a") == refused(1)
  expect read_as("if odds of 2: 1{then}\n  a") == "odds of 2: 1?[a|]"
}

// ---- With a step after it

// What may follow a then at the start of a line.
pub table Sequel | text: Str    | is_set_apart: Bool {
  spaced         | " b"         | true
  comma          | ", b"        | true
  colon          | ":b"         | true
  wide_colon     | "：b"        | true
  bracketed      | "(b)"        | true
  quoted         | `"b"`        | true
  marked         | "\u{200e} b" | true
  longer_word    | "ce b"       | false
  name           | "_b = 1"     | false
}

test "in any language, a then that goes on is refused just straight after an if that lacks one" (
  sequel: Sequel,
  is_indented: Bool,
  is_else_if: Bool,
) {
  for (_, file) in keyword_files {
    keywords = keywords_in(file)
    then = forms_in(file, "then").first() else continue
    indent = if is_indented { " " } else { "" }
    line = unicode.upper(then) + sequel.text
    for form in forms_in(file, if is_else_if { "else if" } else { "if" }) {
      above = decision_in(file) + form.replace("...", "y") + "\n"
      is_refused = sequel.is_set_apart and form.ends_with("...")
      as_step = read_with("{above}{indent}\\{line}", keywords)
      expect as_step.contains(line)
      expect outcome(above + indent + line, keywords)
        == if is_refused { refused(4) } else { as_step }
      if is_refused {
        expect outcome("{above}# c\n{indent}{line}\n  c", keywords) == refused(5)
      }

      lone_then = if form.ends_with("...") { then } else { " {then}" }
      for between in ["{above} c\n", "{above}{lone_then}\n", "{above}{line_in(file, "else")}\n"] {
        expect read_with(between + indent + line, keywords)
          == read_with("{between}{indent}\\{line}", keywords)
      }
    }
  }
}

test "a then that goes on is refused whatever else its line could be" {
  (file, text) = each(
    ("if = 如果...\nthen = 那么", "如果下雨\n那么带伞"),
    ("if = もし...\nthen = ならば\nfor = ...回繰り返す", "もし雨\n ならば3回繰り返す\n  a"),
    ("if = eğer ...\nthen = o zaman\nwhile = ... iken", "eğer x\no zaman y iken\n a"),
  )
  expect outcome(text, keywords_in(file)) == refused(2)
  expect outcome("si x\n a\nsi no llueve\nentonces b", Keywords.of(:es)) == refused(4)
  expect read_with("if x\nthen do\n a", keywords_in("then = then | then do")) == "x?[a|]"
  expect read_as("while x\n if y\nthen stir") == "while x(y?[|]);then stir"
}
