// Characters that take no room, such as direction marks, change nothing that a line means.
import sim
import unicode
import ../keywords { Role }
import ../samples { Unseen, keywords_in }
import ./languages { decision_in, forms_in, keyword_files, line_in }
import ./reading { outcome, read_as }

// What may be written around a keyword's line, which stands at the @.
table Frame    | text: Str {
  bare         | "@"
  colon        | "@:"
  spaced_colon | "@  ： "
  crlf         | "@\r"
  form_feed    | "@\u{c}\t"
  step         | "@ b"
  comma_step   | "@, b"
  colon_step   | "@: b"
  tight_step   | "@:b"
  quoted       | `@ "a: b"`
  escaped      | "\\@"
  lone_escape  | "\\ "
  comment      | "// @"
}

// What leads up to a line of this role, and a line that suits it as a body.
fn surroundings(file: [u8], role: Role) -> (Text, Text) {
  match role {
    :choice => (line_in(file, "switch") + "\n ", "b")
    :until => (line_in(file, "repeat") + "\n  a\n", "b")
    :selection => ("", line_in(file, "case"))
    else => (decision_in(file), "b")
  }
}

test "in any language, a character that takes no room changes nothing that can be seen" (
  role: Role,
  frame: Frame,
  unseen: Unseen,
  has_body: Bool,
) {
  for (_, file) in keyword_files {
    keywords = keywords_in(file)
    (above, body) = surroundings(file, role)
    below = if has_body { "\n  {body}\nc" } else { "\nc" }

    // With its accents apart, the character can stand between a letter and its accent too.
    forms = forms_in(file, role.key)
    if forms.is_empty() { continue }  // Some entries are optional.
    form = sim.one_of(forms)
    line = unicode.nfd(frame.text.replace("@", form.replace("...", "é")))
    expected = outcome(above + line + below, keywords).replace(" ", "")
    for marked in unseen.put_in(line) {
      found = outcome(above + marked + below, keywords)
      expect unicode.nfc(found.replace("{unseen.char}", "")).replace(" ", "") == expected
    }
  }
}

test "a character that takes no room is printed if it's in or touching the writer's words" {
  // Each ~ stands for the character.
  (text, tree) = each(
    ("i~f~ ~x~y ~ z~ ~then~", "~x~y ~ z~?[|]"),
    ("if ~ x ~ then", "x?[|]"),
    ("if x~ ~", "x~?[|]"),
    ("if x~:~", "x~?[|]"),
    ("if~(x)~then", "~(x)~?[|]"),
    ("switch~ ~~n\n case 1~~ :~\n else~", "~~n![1~~:|otherwise:]"),
    ("a~b ~\n\\~if x:~", "a~b ~;~if x:~"),
    ("wh~ile~ x ~\nwhile y~:~", "wh~ile~ x ~();while y~~()"),
    ("do~\nuntil~ x~", "()until~ x~"),
    ("function~ f()~:\n a", "<function~ f()~>a"),
  )
  for unseen in Unseen.all {
    expect read_as(text.replace("~", "{unseen.char}")) == tree.replace("~", "{unseen.char}")
  }
}

test "a character that takes no room doesn't hide a named closer" {
  unseen = each(Unseen.all)
  for closer in unseen.put_in(unicode.nfd("Fin Según:")) {
    expect read_as("según n\n caso 1\n{closer}", :es) == "n![1:|otro caso:]"
  }
}
