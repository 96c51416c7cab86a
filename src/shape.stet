// What a structogram is, apart from its sizes. Only claims use this.
import ./chart { Branch, Question, Statement, TestPosition }
import ./content { Content }

// What a reader sees in one box.
pub spec type Shown =
  | caption([u8])
  | step([u8])
  | empty
  | loop_test([u8], TestPosition)
  | loop_bar(TestPosition)
  | condition([u8])
  | selector([u8])
  | case_label([u8])
  | more_cases
  | reference(Int)

// A rectangle is one box, or it's divided from top to bottom or from left to right.
pub spec type Shape = box(Shown) | stacked([Shape]) | side_by_side([Shape])

pub spec fn figure_shape(caption: Text?, body: [Statement]) -> Shape {
  match caption {
    some(text) => :stacked([:box(:caption(text.bytes)), body_shape(body)])
    none => body_shape(body)
  }
}

// Steps stack, and an empty branch or loop still has a box.
pub spec fn body_shape(body: [Statement]) -> Shape {
  if body.size == 0 {
    :box(:empty)
  } else {
    :stacked(body.map(statement => statement_shape(statement)))
  }
}

// A loop wraps around its body, and a decision has a column for each branch below its question.
pub spec fn statement_shape(statement: Statement) -> Shape {
  match statement {
    :step(text) => :box(:step(text.bytes))
    :repetition(repetition) => {
      test_box = Shape.box(:loop_test(repetition.text.bytes, repetition.position))
      inside =
        Shape.side_by_side([:box(:loop_bar(repetition.position)), body_shape(repetition.body)])
      match repetition.position {
        :before => :stacked([test_box, inside])
        :after => :stacked([inside, test_box])
      }
    }
    :decision(decision) => :stacked([
      :box(asked(decision.question)),
      :side_by_side(decision.branches.map(branch => branch_shape(branch))),
    ])
    :panel(panel) => :box(:reference(panel.number))
  }
}

pub spec fn branch_shape(branch: Branch) -> Shape {
  match branch.label {
    some(label) => :stacked([:box(:case_label(label.bytes)), body_shape(branch.body)])
    none => body_shape(branch.body)
  }
}

pub spec fn asked(question: Question) -> Shown {
  match question {
    :condition(text) => :condition(text.bytes)
    :selector(text) => :selector(text.bytes)
    :more_cases => :more_cases
  }
}

// A text's lines are proved to spell it, so this is also what's drawn.
pub spec fn seen_in(content: Content) -> Shown {
  match content {
    :caption(words) => :caption(words.text.bytes)
    :step(words) => :step(words.text.bytes)
    :empty_body | :empty_branch => :empty
    :loop_test(words, position) => :loop_test(words.text.bytes, position)
    :loop_bar(position) => :loop_bar(position)
    :question(words, fan) => if fan.has_answers {
      :condition(words.text.bytes)
    } else {
      :selector(words.text.bytes)
    }
    :case_label(words) => :case_label(words.text.bytes)
    :more_cases(_) => :more_cases
    :reference(number) => :reference(number)
  }
}
