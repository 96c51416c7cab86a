// Pseudocode for the tests of other modules.
import ./chart { Branch, Decision, Repetition, Statement }
import ./keywords { Keywords }
import ./parse

pub fn body_of(text: Str) -> List<Statement> { parse.parse(text, Keywords.of(:en))[0].body }

pub table Phrase | text: Str {
  short          | "x"
  medium         | "add one to it"
  long           | "print the sum of all the odd numbers so far"
  long_word      | "a measurements b"
  wide           | "合計を表示する"
}

// Steps that build a tree. `close` ends the innermost branch or loop.
pub type Move = step(Phrase) | close | decide(Phrase) | select(Phrase, Cases) | repeat(Phrase, Bool)
pub type Cases = Int where 2 <= it <= 6

pub fn build(moves: [Move]) -> List<Statement> {
  var next = 0, body = List<Statement>()
  while next < moves.size { body.append(build_body(moves, edit next)) }
  body
}

fn build_body(moves: [Move], edit next: Int) -> List<Statement> {
  var body = List<Statement>()
  while moves.get(next) is some(move) {
    next += 1
    match move {
      :close => break
      :step(phrase) => body.push(:step(phrase.text))
      :repeat(phrase, is_first) => body.push(:repetition(Repetition {
        text: phrase.text,
        position: if is_first { :before } else { :after },
        body: build_body(moves, edit next),
      }))
      :decide(phrase) => {
        var branches = List<Branch>()
        for _ in 0..2 { branches.push(Branch { body: build_body(moves, edit next) }) }
        body.push(:decision(Decision { question: :condition(phrase.text), branches }))
      }
      :select(phrase, cases) => {
        var branches = List<Branch>()
        for n in 0..cases {
          branches.push(Branch { label: "it is {n}", body: build_body(moves, edit next) })
        }

        body.push(:decision(Decision { question: :selector(phrase.text), branches }))
      }
    }
  }

  body
}

// The narrowest that a body can be drawn, worked out from the spec's words.
pub fn narrowest(body: [Statement], minimum: Int) -> Int {
  body
      .map(statement => match statement {
        :step(_) | :panel(_) => minimum
        :repetition(repetition) => 2 + narrowest(repetition.body, minimum)
        :decision(decision) => decision.branches.sum(branch => narrowest(branch.body, minimum))
      })
      .max()
    else minimum
}
