// What one rectangle of a chart shows.
import ./chart { TestPosition }
import ./metrics { Minimum, empty_minimum }
import ./wrap { Wrapped }

// The row below a question, where slanted lines lead to its columns. `edges` says where each column
// but the first begins, from the question's left side.
pub data Fan { edges: List<Int>, has_answers: Bool }

pub type Content =
  | caption(Wrapped)
  | step(Wrapped)
  | empty_body  // of a loop or a chart
  | empty_branch
  | loop_test(Wrapped, TestPosition)
  | loop_bar(TestPosition)
  | question(Wrapped, Fan)
  | case_label(Wrapped)
  | more_cases(Fan)
  | reference(Int)  // the panel's number

// A box with fewer rows than this would lose some of its lines, or its question's fan.
pub spec fn rows_in(content: Content) -> Int {
  match content {
    :caption(words) | :step(words) | :loop_test(words, _) | :case_label(words) => words.lines.size
    :question(words, _) => words.lines.size + 1
    :empty_body | :empty_branch | :loop_bar(_) | :more_cases(_) | :reference(_) => 1
  }
}

// Only a loop's bar and an empty branch's column may be narrower than the minimum. A case's label
// is as wide as what's below it.
pub spec fn is_wide_enough(content: Content, width: Int, minimum: Minimum) -> Bool {
  match content {
    :loop_bar(_) => true
    :empty_branch | :case_label(_) => width >= empty_minimum(minimum)
    else => width >= minimum.width
  }
}
