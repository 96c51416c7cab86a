// The pseudocode as a tree of statements.

pub data Chart { title: Text?, body: List<Statement> }

pub type Statement = step(Text) | repetition(Repetition) | decision(Decision) | panel(Panel)

// Whether a loop's text stands above its body or below it.
pub type TestPosition = before | after

pub data Repetition { text: Text, position: TestPosition, body: List<Statement> }

// A condition has two branches, for yes and no. A selector's last branch is for all other cases.
// `more_cases` stands over the cases that were too many for the selector's own box.
pub type Question = condition(Text) | selector(Text) | more_cases

pub data Decision { question: Question, branches: List<Branch> } where branches.size >= 2

// Only a selector's branches have labels.
pub data Branch { label: Text? = none, body: List<Statement> }

// A part that's drawn in a rectangle of its own. A handout's panels are numbered from 1.
pub data Panel { number: Int, body: List<Statement> }

pub fn Question.text(self) -> Str {
  match self {
    :condition(text) | :selector(text) => text
    :more_cases => "…"
  }
}

// The panels that a body refers to, in order. Those inside them aren't counted.
pub spec fn panels_in(body: [Statement]) -> [Panel] {
  body.flat_map(statement => panels_in_statement(statement))
}

pub spec fn panels_in_statement(statement: Statement) -> [Panel] {
  match statement {
    :step(_) => []
    :repetition(repetition) => panels_in(repetition.body)
    :decision(decision) => decision.branches.flat_map(branch => panels_in(branch.body))
    :panel(panel) => [panel]
  }
}

// Nothing in the body has been moved to a panel.
pub spec fn is_whole(body: [Statement]) -> Bool {
  every statement in body { is_whole_statement(statement) }
}

pub spec fn is_whole_statement(statement: Statement) -> Bool {
  match statement {
    :step(_) => true
    :repetition(repetition) => is_whole(repetition.body)
    :decision(decision) => every branch in decision.branches { is_whole(branch.body) }
    :panel(_) => false
  }
}

// What the teacher wrote, nested as she wrote it. It's the same whatever has moved to panels.
pub spec type Written =
  | step([u8])
  | repetition([u8], TestPosition, [Written])
  | decision(Question, [WrittenBranch])

pub spec data WrittenBranch { label: Text?, body: List<Written> }

pub spec fn written(body: [Statement]) -> [Written] {
  body.flat_map(statement => written_statement(statement))
}

pub spec fn written_statement(statement: Statement) -> [Written] {
  match statement {
    :step(text) => [:step(text.bytes)]
    :repetition(repetition) => [
      :repetition(repetition.text.bytes, repetition.position, written(repetition.body)),
    ]
    :decision(decision) => [
      :decision(decision.question, decision.branches.flat_map(branch => written_branch(branch))),
    ]
    :panel(panel) => written(panel.body)
  }
}

// A column that holds a switch's later cases stands for those cases.
pub spec fn written_branch(branch: Branch) -> [WrittenBranch] {
  body = written(branch.body)
  if branch.label is none and body is [:decision(:more_cases, later)] { return later }
  [WrittenBranch { label: branch.label, body }]
}
