// These test the parser as a whole. The tests of each rule are in syntax/, in a file for each
// subject: steps, colons, thens, elses, switches, repeats, closers, begins and unseen characters.
import ./samples { Move, build, keywords_in, outline }
import ./syntax/languages { japanese }
import ./syntax/listing { Form, Indent, Listing, last_word, places_in }
import ./syntax/reading { line_or_tree, no_test, outcome, read_as }
import ./syntax/writer { Style, Tab, Writer, as_parsed }

test "steps, decisions and loops nest by their indentation" {
  expect read_as("a\nwhile x:\n  if y then\n      b\n  else\n   c\n  d\ne")
    == "a;while x(y?[b|c];d);e"
  expect read_as("  a\n  for i\n  \tb") == "a;for i(b)"
  expect read_as("\n# nothing\n") == ""
}

test "branches and loops may be empty" {
  expect read_as("if x\nelse\n  a\nif y\nwhile z\nb") == "x?[|a];y?[|];while z();b"
}

test "each heading starts a chart" {
  expect read_as("a\nprocedure p:\n  b\nc\nalgorithm q\nd\ne\nfunction f")
    == "a & <procedure p>b & c & <algorithm q>d;e & <function f>"
}

test "the textbooks' spellings of an else if, a loop, an else and a heading are read" {
  expect read_as("if x\n a\nelseif y then\n b\nELSIF z\n c") == "x?[a|y?[b|z?[c|]]]"
  expect read_as("do while x\n a\ndo until y\n b") == "do while x(a);do until y(b)"
  expect outcome("do\n a\ndo while x") == no_test(1)
  expect read_as("switch n\n case 1\n Case Else\n  a") == "n![1:|otherwise:a]"
  expect read_as("Funcion f\n a\nSubProceso g\n b", :es) == "<Funcion f>a & <SubProceso g>b"
  expect read_as("TantQue x\n Si y\n SinonSi z Alors\n  a", :fr) == "TantQue x(y?[|z?[a|]])"
}

const japanese_example: Str = embed "../examples/kasa.txt"

test "keywords may follow their words, with no spaces" {
  expect parse(japanese_example, keywords_in(japanese)).map(chart => outline(chart.body))
    == ["雨が降っている?[傘を持つ|3回繰り返す(深呼吸する)];家を出る"]
}

test "a mistake is reported with its line" {
  (text, line) = each(
    ("a\nwenn x\n  b", 2),
    ("if x\n    a\n  b", 3),
    ("if x\n\ta\n    b", 3),
    ("  a\nb", 2),
    ("a\nelse\n  b", 2),
    ("if x\nelse\nelse", 3),
    ("if x\nelse\nelse if y", 3),
    ("if x then a", 1),
    ("if x\n  a\nelse b", 3),
    ("if x\n  a\notherwise, b", 3),
    ("until x", 1),
    ("repeat\n  a\nuntil x\n  b", 3),
    ("case 1", 1),
    ("switch n\n  a", 2),
    ("switch n\n  case 1\n  else\n  case 2", 4),
  )
  expect line_or_tree(text) == "line {line}"
}

test "nesting is refused beyond its limit" {
  expect parse("if x\n" + "else if y\n".repeat(999), Keywords.of(:en)).size == 1
  expect read_as("if x\n" + "else if y\n".repeat(1000)) fails Mistake { line: 1001, .. }
}

// ---- Against the Listing model

test "whatever is accepted keeps every line, once and in order" (drawn: List<(Indent, Form)>) {
  // A line that's refused is left out, so that long programs are reached too.
  var text = "", expected = List<Text>()
  for number, (indent, form) in drawn {
    longer = text + " ".repeat(indent) + form.text.replace("#", "@{number}@") + "\n"
    found = read_as(longer) catch _ { continue }
    text = longer
    if form.text.contains("#") { expected.push("{number}") }
    expect found.split('@').filter(part => part.to_int() is not none).join(" ")
      == expected.join(" ")
  }
}

fn expect_lines_in_their_places(drawn: [(Indent, Form)]) {
  keywords = Keywords.of(:en)
  var listing = Listing { lines: [] }
  for line in drawn {
    // A line that's refused is tried again further out, and then left out.
    for indent in reverse 0..=line.0 {
      longer = Listing { lines: listing.lines + [(indent, line.1)] }
      charts = parse(longer.text(), keywords) catch e {
        if e.message.contains("no test") { expect longer.lacks_test(e.line - 1) }
        continue
      }

      listing = longer
      for at in 0..listing.lines.size { expect not listing.lacks_test(at) }
      expect listing.places() == charts.flat_map(chart => {
        name = last_word(chart.title else "")
        own: List<Text> = if chart.title is none { [] } else { ["{name} in {name}"] }
        own + places_in(chart.body, name)
      })

      break
    }
  }
}

test "whatever is accepted has each line in the branch or loop that its indentation gives" (
  drawn: List<(Indent, Form)>,
) {
  expect_lines_in_their_places(drawn)
}

// With few forms in a program, those that belong together meet more often.
test "each line is in its place in a program of a few forms, too" (drawn: [(Indent, u8); 20]) {
  families: List<List<Form>> = [
    [:step, :decision, :else_if, :other, :then, :end, :end_if],
    [:step, :decision, :switch, :choice, :label, :other, :end, :end_case],
    [:step, :while_do, :for_each, :repeat, :until, :next, :end, :end_loop],
    [:step, :decision, :heading, :begin, :end, :end_chart],
    [:step, :repeat, :heading, :begin, :end, :end_chart],
  ]
  for forms in families {
    expect_lines_in_their_places(drawn.map(((indent, pick)) => (indent, forms[pick % forms.size])))
  }
}

// ---- Against the Writer model

test "any tree that's written out is accepted, and read as the same tree" (
  moves: List<Move>,
  tabs: [Tab; 3],
  has_else_if: Bool,
) {
  body = build(moves)
  var writer = Writer { tabs: copy tabs[..], has_else_if }
  writer.block("", "algorithm a", body)
  expect parse(writer.text, Keywords.of(:en))
    == [Chart { title: "algorithm a", body: as_parsed(body) }]
}

type BeginLine = omitted | at_margin | indented

// The pages are made from the tree alone, so the same tree gives the same pages.
test "a textbook program is read as the same tree as that program written the plain way" (
  moves: List<Move>,
  tabs: [Tab; 3],
  has_else_if: Bool,
  styles: [Style; 5],
  begin: BeginLine,
  is_level: Bool,
) {
  body = build(moves)
  var plain = Writer { tabs: [:four_spaces], has_else_if: false }
  plain.block("", "algorithm a", body)

  // The first half of the statements come before any begin.
  var writer = Writer { tabs: copy tabs[..], has_else_if, styles: copy styles[..] }
  writer.line("", "algorithm a")
  indent: Text = if is_level { "" } else { writer.deeper("") }
  half = if begin == :omitted { body.size } else { body.size / 2 }
  for statement in body[..half] { writer.statement(indent, statement) }
  if half < body.size {
    begin_indent: Text = if begin == :at_margin { "" } else { indent }
    (is_refused, line) = (writer.ends_with_opener, writer.text.count("\n") + 1)
    writer.block(begin_indent, "begin", body[half..])
    if is_refused {
      expect line_or_tree(writer.text) == "line {line}"
      return
    }

    if begin_indent != "" { writer.close(begin_indent, "algorithm") }
  }

  writer.line("", "end algorithm")
  keywords = Keywords.of(:en)
  expect parse(writer.text + "z", keywords) == parse(plain.text, keywords) + parse("z", keywords)
}
