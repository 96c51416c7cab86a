// The pseudocode as a tree of statements.

pub data Chart { title: Text?, body: List<Statement> }

pub type Statement = step(Text) | repetition(Repetition) | decision(Decision)

// Whether a loop's text stands above its body or below it.
pub type TestPosition = before | after

pub data Repetition { text: Text, position: TestPosition, body: List<Statement> }

// A condition has two branches, for yes and no. A selector's last branch is for all other cases.
pub type Question = condition(Text) | selector(Text)

pub data Decision { question: Question, branches: List<Branch> } where branches.size >= 2

// Only a selector's branches have labels.
pub data Branch { label: Text? = none, body: List<Statement> }

pub fn Question.text(self) -> Str {
  match self {
    :condition(text) | :selector(text) => text
  }
}
