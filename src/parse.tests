import sim
import unicode
import ./samples { Move, Unseen, build, keywords_in, outline }
import ./syntax/languages { blocks_in, decision_in, forms_in, japanese, keyword_files, line_in }
import ./syntax/listing { Form, Indent, Listing, last_word, places_in }
import ./syntax/reading { closes_nothing, line_or_tree, no_test, outcome, read_as, read_with }
import ./syntax/thens { Sequel }
import ./syntax/writer { Style, Tab, Writer, as_parsed }

test "steps, decisions and loops nest by their indentation" {
  expect read_as("a\nwhile x:\n  if y then\n      b\n  else\n   c\n  d\ne")
    == "a;while x(y?[b|c];d);e"
  expect read_as("  a\n  for i\n  \tb") == "a;for i(b)"
  expect read_as("\n# nothing\n") == ""
}

test "branches and loops may be empty" {
  expect read_as("if x\nelse\n  a\nif y\nwhile z\nb") == "x?[|a];y?[|];while z();b"
}

test "a step may begin like a keyword" {
  expect read_as("switch on the light\nrepeat the word\n\\for luck, stir:")
    == "switch on the light;repeat the word;for luck, stir:"
  expect read_as("default value = 0\nif x\n\\else b") == "default value = 0;x?[|];else b"
  expect read_as("while x\n  function keys are off") == "while x(function keys are off)"
}

test "each heading starts a chart" {
  expect read_as("a\nprocedure p:\n  b\nc\nalgorithm q\nd\ne\nfunction f")
    == "a & <procedure p>b & c & <algorithm q>d;e & <function f>"
}

test "a mistake is reported with its line" {
  (text, line) = each(
    ("a\nwenn x\n  b", 2),
    ("if x\n    a\n  b", 3),
    ("if x\n\ta\n    b", 3),
    ("  a\nb", 2),
    ("a\nelse\n  b", 2),
    ("if x\nelse\nelse", 3),
    ("if x\nelse\nelse if y", 3),
    ("if x then a", 1),
    ("if x\n  a\nelse b", 3),
    ("if x\n  a\notherwise, b", 3),
    ("until x", 1),
    ("repeat\n  a\nuntil x\n  b", 3),
    ("case 1", 1),
    ("switch n\n  a", 2),
    ("switch n\n  case 1\n  else\n  case 2", 4),
  )
  expect line_or_tree(text) == "line {line}"
}

test "nesting is refused beyond its limit" {
  expect parse("if x\n" + "else if y\n".repeat(999), Keywords.of(:en)).size == 1
  expect read_as("if x\n" + "else if y\n".repeat(1000)) fails Mistake { line: 1001, .. }
}

test "whatever is accepted keeps every line, once and in order" (drawn: List<(Indent, Form)>) {
  // A line that's refused is left out, so that long programs are reached too.
  var text = "", expected = List<Text>()
  for number, (indent, form) in drawn {
    longer = text + " ".repeat(indent) + form.text.replace("#", "@{number}@") + "\n"
    found = read_as(longer) catch _ { continue }
    text = longer
    if form.text.contains("#") { expected.push("{number}") }
    expect found.split('@').filter(part => part.to_int() is not none).join(" ")
      == expected.join(" ")
  }
}

fn expect_lines_in_their_places(drawn: [(Indent, Form)]) {
  keywords = Keywords.of(:en)
  var listing = Listing { lines: [] }
  for line in drawn {
    // A line that's refused is tried again further out, and then left out.
    for indent in reverse 0..=line.0 {
      longer = Listing { lines: listing.lines + [(indent, line.1)] }
      charts = parse(longer.text(), keywords) catch e {
        if e.message.contains("no test") { expect longer.lacks_test(e.line - 1) }
        continue
      }

      listing = longer
      for at in 0..listing.lines.size { expect not listing.lacks_test(at) }
      expect listing.places() == charts.flat_map(chart => {
        name = last_word(chart.title else "")
        own: List<Text> = if chart.title is none { [] } else { ["{name} in {name}"] }
        own + places_in(chart.body, name)
      })

      break
    }
  }
}

test "whatever is accepted has each line in the branch or loop that its indentation gives" (
  drawn: List<(Indent, Form)>,
) {
  expect_lines_in_their_places(drawn)
}

// With few forms in a program, those that belong together meet more often.
test "each line is in its place in a program of a few forms, too" (drawn: [(Indent, u8); 20]) {
  families: List<List<Form>> = [
    [:step, :decision, :else_if, :other, :then, :end, :end_if],
    [:step, :decision, :switch, :choice, :label, :other, :end, :end_case],
    [:step, :while_do, :for_each, :repeat, :until, :next, :end, :end_loop],
    [:step, :decision, :heading, :begin, :end, :end_chart],
    [:step, :repeat, :heading, :begin, :end, :end_chart],
  ]
  for forms in families {
    expect_lines_in_their_places(drawn.map(((indent, pick)) => (indent, forms[pick % forms.size])))
  }
}

test "any tree that's written out is accepted, and read as the same tree" (
  moves: List<Move>,
  tabs: [Tab; 3],
  has_else_if: Bool,
) {
  body = build(moves)
  var writer = Writer { tabs: copy tabs[..], has_else_if }
  writer.block("", "algorithm a", body)
  expect parse(writer.text, Keywords.of(:en))
    == [Chart { title: "algorithm a", body: as_parsed(body) }]
}

type BeginLine = omitted | at_margin | indented

// The pages are made from the tree alone, so the same tree gives the same pages.
test "a textbook program is read as the same tree as that program written the plain way" (
  moves: List<Move>,
  tabs: [Tab; 3],
  has_else_if: Bool,
  styles: [Style; 5],
  begin: BeginLine,
  is_level: Bool,
) {
  body = build(moves)
  var plain = Writer { tabs: [:four_spaces], has_else_if: false }
  plain.block("", "algorithm a", body)

  // The first half of the statements come before any begin.
  var writer = Writer { tabs: copy tabs[..], has_else_if, styles: copy styles[..] }
  writer.line("", "algorithm a")
  indent: Text = if is_level { "" } else { writer.deeper("") }
  half = if begin == :omitted { body.size } else { body.size / 2 }
  for statement in body[..half] { writer.statement(indent, statement) }
  if half < body.size {
    begin_indent: Text = if begin == :at_margin { "" } else { indent }
    (is_refused, line) = (writer.ends_with_opener, writer.text.count("\n") + 1)
    writer.block(begin_indent, "begin", body[half..])
    if is_refused {
      expect line_or_tree(writer.text) == "line {line}"
      return
    }

    if begin_indent != "" { writer.close(begin_indent, "algorithm") }
  }

  writer.line("", "end algorithm")
  keywords = Keywords.of(:en)
  expect parse(writer.text + "z", keywords) == parse(plain.text, keywords) + parse("z", keywords)
}

const japanese_example: Str = embed "../examples/kasa.txt"

test "keywords may follow their words, with no spaces" {
  expect parse(japanese_example, keywords_in(japanese)).map(chart => outline(chart.body))
    == ["雨が降っている?[傘を持つ|3回繰り返す(深呼吸する)];家を出る"]
}

// What may be written around a keyword's line, which stands at the @.
table Frame    | text: Str {
  bare         | "@"
  colon        | "@:"
  spaced_colon | "@  ： "
  crlf         | "@\r"
  form_feed    | "@\u{c}\t"
  step         | "@ b"
  comma_step   | "@, b"
  colon_step   | "@: b"
  tight_step   | "@:b"
  quoted       | `@ "a: b"`
  escaped      | "\\@"
  lone_escape  | "\\ "
  comment      | "// @"
}

test "in any language, a character that takes no room changes nothing that can be seen" (
  role: Role,
  frame: Frame,
  unseen: Unseen,
  has_body: Bool,
) {
  for (_, file) in keyword_files {
    keywords = keywords_in(file)
    (above, body) = surroundings(file, role)
    below = if has_body { "\n  {body}\nc" } else { "\nc" }

    // With its accents apart, the character can stand between a letter and its accent too.
    forms = forms_in(file, role.key)
    if forms.is_empty() { continue }  // Some entries are optional.
    form = sim.one_of(forms)
    line = unicode.nfd(frame.text.replace("@", form.replace("...", "é")))
    expected = outcome(above + line + below, keywords).replace(" ", "")
    for marked in unseen.put_in(line) {
      found = outcome(above + marked + below, keywords)
      expect unicode.nfc(found.replace("{unseen.char}", "")).replace(" ", "") == expected
    }
  }
}

// What leads up to a line of this role, and a line that suits it as a body.
fn surroundings(file: [u8], role: Role) -> (Text, Text) {
  match role {
    :choice => (line_in(file, "switch") + "\n ", "b")
    :until => (line_in(file, "repeat") + "\n  a\n", "b")
    :selection => ("", line_in(file, "case"))
    else => (decision_in(file), "b")
  }
}

test "a character that takes no room is printed if it's in or touching the writer's words" {
  // Each ~ stands for the character.
  (text, tree) = each(
    ("i~f~ ~x~y ~ z~ ~then~", "~x~y ~ z~?[|]"),
    ("if ~ x ~ then", "x?[|]"),
    ("if x~ ~", "x~?[|]"),
    ("if x~:~", "x~?[|]"),
    ("if~(x)~then", "~(x)~?[|]"),
    ("switch~ ~~n\n case 1~~ :~\n else~", "~~n![1~~:|otherwise:]"),
    ("a~b ~\n\\~if x:~", "a~b ~;~if x:~"),
    ("wh~ile~ x ~\nwhile y~:~", "wh~ile~ x ~();while y~~()"),
    ("do~\nuntil~ x~", "()until~ x~"),
    ("function~ f()~:\n a", "<function~ f()~>a"),
  )
  for unseen in Unseen.all {
    expect read_as(text.replace("~", "{unseen.char}")) == tree.replace("~", "{unseen.char}")
  }
}

test "the textbooks' spellings of an else if, a loop, an else and a heading are read" {
  expect read_as("if x\n a\nelseif y then\n b\nELSIF z\n c") == "x?[a|y?[b|z?[c|]]]"
  expect read_as("do while x\n a\ndo until y\n b") == "do while x(a);do until y(b)"
  expect outcome("do\n a\ndo while x") == no_test(1)
  expect read_as("switch n\n case 1\n Case Else\n  a") == "n![1:|otherwise:a]"
  expect read_as("Funcion f\n a\nSubProceso g\n b", :es) == "<Funcion f>a & <SubProceso g>b"
  expect read_as("TantQue x\n Si y\n SinonSi z Alors\n  a", :fr) == "TantQue x(y?[|z?[a|]])"
}

// The kind of block that a keyword names after an "end", by its key in a keyword file.
table named_by(key: Str) -> Str? {
  "if"                         => "if"
  "switch" or "case"           => "switch"
  "while" or "for" or "repeat" => "loop"
  "heading"                    => "heading"
  else                         => none
}

test "in any language, a named closer closes just its own kind of block, and an end closes any" {
  (_, file) = keyword_files[each(0..keyword_files.size)]
  keywords = keywords_in(file)
  end = forms_in(file, "end").first() else "end"
  for (kind, block) in blocks_in(file) {
    plain = read_with(block, keywords) + (if kind == "heading" { " & z" } else { ";z" })
    is_endless = block == line_in(file, "repeat") + "\n a\n"
    expect outcome(block + "z", keywords) == if is_endless { no_test(1) } else { plain }
    expect read_with("{block}{end}\nz", keywords) == plain
    for role in Role.all {
      named = named_by(role.key) else continue
      for form in forms_in(file, role.key) {
        words = form.cut_text("...").0
        if words.is_empty() { continue }
        expected = if named == kind { plain } else { closes_nothing(block.count("\n") + 1) }
        for closer in ["{end} {words}", unicode.upper("{end}{words}:").replace(" ", "")] {
          expect outcome("{block}{closer}\nz", keywords) == expected
        }
      }
    }
  }
}

test "a named closer anywhere else closes nothing" {
  above = each(
    "",
    "if x\na\n",
    "if x\n a\n ",
    "if x\n a\n  ",
    "if x\n  a\n ",
    " if x\n  a\n",
    "if x\n a\nend if\n",
    "while x\n if y\n  a\n",
    "switch on the light\n",
    "switch n\n ",
    "switch n\n case 1\n ",
    "function f\n a\nb\n",
    "function f\n function g\n ",
    "function f\nend\n",
  )
  closer = each("end if", "endswitch", "end function")
  expect outcome(above + closer) == closes_nothing(above.count("\n") + 1)
}

test "an end closes the innermost block that it can, or else is a step" {
  expect read_as("function f\nif x\n a\nend\nb\nend\nc\nend") == "<function f>x?[a|];b & c;end"
  expect read_as("while x\n if y\n  end\nend\nend") == "while x(y?[end|]);end"
  expect read_as("function f\n a\n end\nend\nb") == "<function f>a;end & b"
  expect read_as("function f\nwhile x\n a\nend function\nb") == "<function f>while x(a) & b"
  expect read_as("switch it off\nend") == "switch it off;end"
}

test "a line that only resembles a closer is a step" {
  step = each("end if x", "end until", "end else", "end else if", "en dif", "ending", "end game")
  expect read_as("if x\n{step}\n\\end if\nif y\n\\end") == "x?[|];{step};end if;y?[|];end"
}

test "a closed block takes no more lines" {
  (text, line) = each(
    ("if x\nend if\nelse", 3),
    ("if x\nend\nelse if y", 3),
    ("switch n\n case 1\nend case\ncase 2", 4),
    ("repeat\n a\nend\nuntil x", 4),
    ("if x\n a\nend if\n b", 3),
    ("function f\nend\n a", 2),
  )
  expect line_or_tree(text) == "line {line}"
  expect read_as("do\n a\nend do\nwhile x") == "do(a);while x()"
  expect read_as("si x\nfin si\nsi no llueve", :es) == "x?[|];no llueve?[|]"
}

test "a named closer is made of the keywords in use" {
  keywords = keywords_in("end = fine\nif = se (...)\nfor = se ... ripeti\nuntil = fine while")
  expect read_with("se (x)\n end if\nfine se\nse y ripeti\nFineSe\nwhile z\nend", keywords)
    == "x?[end if|];se y ripeti();while z();end"
  expect read_with("repeat\n a\nfine while", keywords) == "(a)fine while"
}

test "a character that takes no room doesn't hide a named closer" {
  unseen = each(Unseen.all)
  for closer in unseen.put_in(unicode.nfd("Fin Según:")) {
    expect read_as("según n\n caso 1\n{closer}", :es) == "n![1:|otro caso:]"
  }
}

test "a next closes a for, alone or with one name from its line" {
  top = "FOR Row_2=1 TO size(año) + नाम"
  closer =
    each("next", "NEXT:", "next row_2", "next  AÑO :", "next नाम", "ne\u{200e}xt size\u{200e}")
  expect read_as("{top}\n a\n{closer}\nb") == "{top}(a);b"
  expect read_as("{top}\n a\n{closer}\n b") fails Mistake { line: 3, .. }
  expect read_as("for i\n for j\n next j\nnext i\nnext") == "for i(for j());next"
  expect read_with("for i\nal prossimo i\nnext", keywords_in("next = al prossimo"))
    == "for i();next"
}

test "any other next is a step" {
  step = each(
    "next lesson",
    "next row",
    "next ro",
    "next i j",
    "next i,j",
    "next 10",
    "next for",
    "nexti",
  )
  expect read_as("for i,j in rows 1 to 10\n a\n{step}") == "for i,j in rows 1 to 10(a);{step}"

  next = each("next", "next i")
  expect read_as("for i\n\\{next}") == "for i();{next}"
  expect read_as("for i\n {next}") == "for i({next})"
  expect read_as("for i\na\n{next}") == "for i();a;{next}"
  expect read_as("while i\n{next}\nif i\n{next}") == "while i();{next};i?[|];{next}"
  expect read_as("function i\n{next}") == "<function i>{next}"
  expect read_as("für i\n{next}", :de) == "für i();{next}"
}

test "the lines below a begin continue the chart that's open" {
  expect read_as("begin\n a\nb\nbegin\n c") == "a;b;c"
  expect read_as("algorithm f\na\nbegin\n b\nc") == "<algorithm f>a;b;c"
  expect read_as("algorithm f\n a\nbegin\n b\nc") == "<algorithm f>a;b & c"
  expect read_as("algorithm f\n a\nend\nbegin\n b") == "<algorithm f>a & b"
  expect read_as("if x\nend\nbegin\n a\ndo\nuntil y\nbegin\n b") == "x?[|];a;()until y;b"
  expect read_as("{each("Anfang", "BEGINN:")}\n a\nEnde", :de) == "a"
  expect read_as("{each("Début", "debut")}\n a\nFin", :fr) == "a"
  expect read_as("Inicio\n a\nFin", :es) == "a"
}

test "a begin takes a heading's closers, which end the chart just at the margin" {
  closer = each("end", "end algorithm", "EndFunction")
  expect read_as("begin\n a\n{closer}\nb") == "a & b"
  expect read_as("algorithm f\nbegin\n a\n{closer}\nend") == "<algorithm f>a & end"
  expect read_as("algorithm f\n begin\n  a\n {closer}\n b\n{closer}") == "<algorithm f>a;b"
  expect read_as("begin\n begin\n  a\n {closer}\n b\n{closer}") == "a;b"
  expect outcome("begin\n a\nend if") == closes_nothing(3)
}

test "a begin with nothing below it is a step" {
  expect read_as("begin\na\nend") == "begin;a;end"
  expect read_as("if x\nbegin\nwhile y\n begin") == "x?[|];begin;while y(begin)"
}

test "a begin is refused straight after a line that opens a branch or a loop, or deeper" {
  opener = each(
    "if x then",
    "if x\nthen",
    "if x\n then",
    "if x\nelse",
    "if x\nelse if y",
    "while x",
    "for x",
    "repeat",
    "switch n\n case 1",
    "if x\n while y",
    "algorithm a\n if x",
  )
  between = each("\n", "\n# note\n", "\n   ", "\n   a\n   ")
  line = (opener + between).count("\n") + 1
  expect line_or_tree("{opener}{between}begin\n    b") == "line {line}"
}

test "begins are refused beyond the limit on nesting, and use none of it" {
  begins = List.filled_by(1001, at => " ".repeat(at) + "begin\n")
  margin = " ".repeat(1000)
  deepest = "{margin}if x\n" + "{margin}else if y\n".repeat(999)
  expect parse(begins[..1000].join("") + deepest, Keywords.of(:en)).size == 1
  expect read_as(begins.join("") + "{margin} a") fails Mistake { line: 1001, .. }
}

test "in any language and any place, a line that begins with a backslash is read as a step is" (
  role: Role,
  sequel: Sequel?,
) {
  for (_, file) in keyword_files {
    keywords = keywords_in(file)
    other = forms_in(file, "other")[0]
    openers: List<Text> = ["if", "repeat", "for", "switch"].map(key => line_in(file, key) + "\n")
    for form in forms_in(file, role.key) {
      line = form.replace("...", other) + (sequel?.text else "")
      for above in openers + blocks_in(file).map(block => block.1) {
        for indent in ["", " "] {
          expect outcome("{above}{indent}\\{line}", keywords)
            == outcome("{above}{indent}@", keywords).replace("@", line)
        }
      }
    }
  }
}
