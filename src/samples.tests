// Pseudocode for the tests of other modules.
import ./chart { Branch, Decision, Repetition, Statement }
import ./keywords { Keywords }
import ./metrics { Minimum }
import ./panels { Room }
import ./parse

pub fn body_of(text: Str) -> List<Statement> { parse.parse(text, Keywords.of(:en))[0].body }

// The English keywords, with those of a keyword file in their place.
pub fn keywords_in(file: [u8]) -> Keywords {
  var keywords = Keywords.of(:en)
  keywords.load(file.utf8() else panic("a test's keyword file is text"))
  keywords
}

// The last character of `conjunct`, and the only one of `syllable`, is wider than a narrow column.
pub table Phrase | text: Str {
  short          | "x"
  medium         | "add one to it"
  long           | "print the sum of all the odd numbers so far"
  long_word      | "a measurements b"
  wide           | "合計を表示する"
  conjunct       | "कार्त्स्न्य"
  syllable       | "ᄀᄀᄀᄀᄀ가"
  right_to_left  | "הדפס את sum"
}

// Steps that build a tree. `close` ends the innermost branch or loop, and `leave` ends the one at
// that depth, with all that's in it. A decision's branches are filled from its `First`. Without
// those two, nearly every statement would land in the leftmost branch.
pub type Move =
  | step(Phrase)
  | close
  | leave(Depth)
  | decide(Phrase, First)
  | select(Phrase, Cases, First)
  | repeat(Phrase, Bool)

pub type Depth = Int where 1 <= it <= 3
pub type Cases = Int where 2 <= it <= 6
pub type First = Int where 0 <= it <= 5

// Each text ends in its move's number, so that no two statements or cases look the same.
pub fn build(moves: [Move]) -> List<Statement> {
  var next = 0, body = List<Statement>()
  while next < moves.size { body.append(build_body(moves, 0, edit next)) }
  body
}

fn build_body(moves: [Move], depth: Int, edit next: Int) -> List<Statement> {
  var body = List<Statement>()
  while moves.get(next) is some(move) {
    if move is :leave(outer) and outer < depth { break }
    number = next
    next += 1
    match move {
      :close | :leave(_) => break
      :step(phrase) => body.push(:step("{phrase.text}{number}"))
      :repeat(phrase, is_first) => body.push(:repetition(Repetition {
        text: "{phrase.text}{number}",
        position: if is_first { :before } else { :after },
        body: build_body(moves, depth + 1, edit next),
      }))
      :decide(phrase, first) => {
        branches = build_branches(moves, 2, first, depth + 1, edit next)
        body.push(:decision(Decision { question: :condition("{phrase.text}{number}"), branches }))
      }
      :select(phrase, cases, first) => {
        var branches = build_branches(moves, cases, first, depth + 1, edit next)
        for at, edit branch in branches { branch.label = "is {number}.{at}" }
        body.push(:decision(Decision { question: :selector("{phrase.text}{number}"), branches }))
      }
    }
  }

  body
}

fn build_branches(
  moves: [Move],
  count: Cases,
  first: First,
  depth: Int,
  edit next: Int,
) -> List<Branch> {
  var branches = List.filled(count, Branch { body: [] })
  for turn in 0..count {
    branches[(first + turn) % count].body = build_body(moves, depth, edit next)
  }

  branches
}

// Writes a tree on one line, with a panel as its number and then its contents in angle brackets.
pub fn outline(body: [Statement]) -> Text {
  body
    .map(statement => match statement {
      :step(text) => text
      :panel(panel) => "{panel.number}<{outline(panel.body)}>"
      :repetition(Repetition { text, position: :before, body: inner }) => "{text}({outline(inner)})"
      :repetition(Repetition { text, position: :after, body: inner }) => "({outline(inner)}){text}"
      :decision(Decision { question, branches }) => {
        sign = if question is :condition(_) { "?" } else { "!" }
        columns = branches.map(
          branch => (branch.label.map(label => "{label}:") else "") + outline(branch.body)
        )
        "{question.text()}{sign}[{columns.join("|")}]"
      }
    })
    .join(";")
}

test "moves reach every branch, and number each text" {
  moves: List<Move> = [
    :select(:short, 3, 2),
    :decide(:short, 1),
    :step(:short),
    :leave(1),
    :repeat(:short, false),
    :close,
    :close,
    :step(:short),
  ]
  expect outline(build(moves)) == "x0![is 0.0:()x4|is 0.1:x7|is 0.2:x1?[|x2]]"
}

// The narrowest that a body can be drawn, worked out from the spec's words.
pub fn narrowest(body: [Statement], minimum: Minimum) -> Int {
  body
      .map(statement => match statement {
        :step(_) | :panel(_) => minimum.width
        :repetition(repetition) => 2 + narrowest(repetition.body, minimum)
        :decision(decision) =>
          max(minimum.width, decision.branches.sum(branch => narrowest_column(branch, minimum)))
      })
      .max()
    else minimum.width
}

pub fn narrowest_column(branch: Branch, minimum: Minimum) -> Int {
  if minimum.narrows_empty and branch.body.is_empty() { 5 } else { narrowest(branch.body, minimum) }
}

// Tries a page both with and without narrow empty columns.
pub fn each_room(page: Int) -> Room {
  narrowing = Minimum { width: min(8, page / 2), narrows_empty: true }
  Room { page, minimum: each(Minimum { width: 5 }, narrowing) }
}

// Characters that take no room.
pub table Unseen  | char: Char {
  left_to_right   | '\u{200e}'
  right_to_left   | '\u{200f}'
  soft_hyphen     | '\u{ad}'
  arabic_mark     | '\u{61c}'
  zero_width      | '\u{200b}'
  non_joiner      | '\u{200c}'
  joiner          | '\u{200d}'
  embedding       | '\u{202b}'
  word_joiner     | '\u{2060}'
  isolate         | '\u{2067}'
  byte_order_mark | '\u{feff}'
  tag             | '\u{e0067}'
}

// Returns the text with this character at each place in turn, and then at all of them.
pub fn Unseen.put_in(self, text: Str) -> List<Text> {
  var marked = List<Text>(), everywhere = "", at = 0
  for c in text.chars {
    marked.push("{text[..at]}{@char}{text[at..]}")
    everywhere.add("{@char}{c}")
    at += c.utf8_size()
  }

  marked + ["{text}{@char}", "{everywhere}{@char}"]
}
