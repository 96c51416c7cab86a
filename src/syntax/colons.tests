// A step that follows its test after a colon is refused, and any other colon is drawn.
import ../keywords { Role }
import ../samples { keywords_in }
import ./languages { decision_in, forms_in, japanese, keyword_files, line_in }
import ./reading { line_or_tree, no_test, outcome, read_as, read_with, refused }

test "a plain step may have a colon" {
  step = each(
    "note: ask first",
    `repeat "3 times: a"`,
    "repeat it: 3 times over",
    "repeat: a",
    "default: a",
  )
  expect read_as(step) == step
  expect read_as("\\for luck: stir") == "for luck: stir"
}

// Where a line can stand: its key in a keyword file, what leads up to it, and a body that suits it.
table Place     | key: Str  | above: Str      | body: Str    | has_steps_below: Bool {
  decision      | "if"      | ""              | "  b\n"      | true
  else_if       | "else if" | "if a\n  a\n"   | "  b\n"      | true
  choice        | "case"    | "switch a\n "   | "  b\n"      | true
  while_on_top  | "while"   | ""              | "  b\n"      | true
  inner_while   | "while"   | "if a\n do\n  " | "   b\n"     | true
  counted_loop  | "for"     | "do\n a\nend\n" | "  b\n"      | true
  while_at_foot | "while"   | "repeat\n  a\n" | "  b\n"      | false
  until         | "until"   | "repeat\n  a\n" | ""           | false
  switch        | "switch"  | ""              | "  case 1\n" | false
  heading       | "heading" | ""              | "  b\n"      | false
}

// Pieces of a line. Their straight double quotes are paired, so a piece means the same anywhere.
pub table Piece | text: Str     | is_step: Bool {
  word          | " é"          | false
  time          | " 10:30"      | false
  quoted        | ` "a: b"`     | false
  quoted_at_end | ` "a: "`      | false
  tight         | `:"a"`        | false
  step          | ": a"         | true
  quoted_step   | `: "a"`       | true
  spaced        | " :  a"       | true
  tabbed        | ":\ta"        | true
  full_width    | "：\u{3000}a" | true
  single_quoted | " 'a: b'"     | true
  curly_quoted  | " “a: b”"     | true
}

// What follows the pieces, which may be a quote with no partner.
pub table Ending    | text: Str | is_step: Bool {
  nothing           | ""        | false
  inches            | ` 5"`     | false
  step_after_inches | ` 5": a`  | true
}

// Returns every language's ways to write a keyword around the writer's words.
fn forms_of(key: Str) -> List<Text> {
  keyword_files.flat_map(((_, file)) => forms_in(file, key)).filter(form => form.contains("..."))
}

test "in any language, a line is refused just if its steps follow a colon, with none below" (
  place: Place,
  pieces: List<Piece>,
  ending: Ending,
  has_final_colon: Bool,
  has_body: Bool,
) {
  written = pieces.first_items(4)
  words = "x" + written.map(piece => piece.text).join("") + ending.text
  has_step = ending.is_step or written.any(piece => piece.is_step)
  below = (if has_final_colon { ": \n" } else { "\n" }) + (if has_body { place.body } else { "" })
  for form in forms_of(place.key) {
    keywords = keywords_in("{place.key} = {form}")
    text = place.above + form.replace("...", words) + below + "c"
    if place.has_steps_below and has_step and not has_body {
      expect line_or_tree(text, keywords) == "line {place.above.count("\n") + 1}"
    } else if place == :while_at_foot and has_body {
      expect outcome(text, keywords) == no_test(1)
    } else {
      // It's read just as it would be with one plain word.
      plain = read_with(place.above + form.replace("...", "@") + below + "c", keywords)
      expect read_with(text, keywords) == plain.replace("@", words.replace("\t", " "))
    }
  }
}

// What a line with steps below it opens, by its key in a keyword file.
table opened_by(key: Str) -> Str? {
  "if" or "else if" or "case" => "branch"
  "while" or "for"            => "loop"
  else                        => none
}

test "in any language, a whole test before a colon isn't drawn as part of a step" {
  colon = each(":", ": ", " : ", "：", "::")
  words = each("x", "10:30", `"a: b"`, `5"`)
  for (_, file) in keyword_files {
    keywords = keywords_in(file)
    for role in Role.all {
      for form in forms_in(file, role.key) {
        // Otherwise the colon is among the writer's words, which another test covers.
        if form.ends_with("...") or role == :otherwise { continue }
        line = form.replace("...", words) + colon + "b"
        expect outcome("\\{line}", keywords) == line
        owner = opened_by(role.key) else {
          expect outcome(line, keywords) == line
          continue
        }

        switch = line_in(file, "switch") + "\n "
        for above in [Text(""), decision_in(file), switch, "{switch}{line_in(file, "case")}\n "] {
          for below in ["", "\n  c"] {
            expect outcome(above + line + below, keywords) == refused(above.count("\n") + 1, owner)
          }
        }
      }
    }
  }
}

test "a step that has the form of a heading or a switch can't hide a loop" {
  line = each("手続きを3回繰り返す：表示する", "3回繰り返す：色によって分ける")
  expect outcome("繰り返す\n {line}", keywords_in(japanese)) == refused(2, "loop")
}
