// The pseudocode as a tree of statements.

pub data Chart { title: Text?, body: List<Statement> }

pub type Statement = step(Text) | repetition(Repetition) | decision(Decision) | panel(Panel)

// Whether a loop's text stands above its body or below it.
pub type TestPosition = before | after

pub data Repetition { text: Text, position: TestPosition, body: List<Statement> }

// A condition has two branches, for yes and no. A selector's last branch is for all other cases.
// `more_cases` stands over the cases that were too many for the selector's own box.
pub type Question = condition(Text) | selector(Text) | more_cases

pub data Decision { question: Question, branches: List<Branch> } where branches.size >= 2

// Only a selector's branches have labels.
pub data Branch { label: Text? = none, body: List<Statement> }

// A part that's drawn in a rectangle of its own. A handout's panels are numbered from 1.
pub data Panel { number: Int, body: List<Statement> }

pub fn Question.text(self) -> Str {
  match self {
    :condition(text) | :selector(text) => text
    :more_cases => "…"
  }
}

// What the teacher wrote: a line's text, or a branch or a loop with nothing in it.
pub spec type Written = words([u8]) | nothing

pub spec fn written(body: [Statement]) -> [Written] {
  if body.size == 0 { [:nothing] } else { body.flat_map(statement => written_statement(statement)) }
}

pub spec fn written_statement(statement: Statement) -> [Written] {
  match statement {
    :step(text) => [:words(text.bytes)]
    :repetition(repetition) => match repetition.position {
      :before => [Written.words(repetition.text.bytes)] + written(repetition.body)
      :after => written(repetition.body) + [Written.words(repetition.text.bytes)]
    }
    :decision(decision) => written_question(decision.question)
      + decision.branches.flat_map(branch => written_branch(branch))
    :panel(panel) => written(panel.body)
  }
}

pub spec fn written_question(question: Question) -> [Written] {
  match question {
    :condition(text) | :selector(text) => [:words(text.bytes)]
    :more_cases => []
  }
}

pub spec fn written_branch(branch: Branch) -> [Written] {
  match branch.label {
    some(label) => [Written.words(label.bytes)] + written(branch.body)
    none => written(branch.body)
  }
}
