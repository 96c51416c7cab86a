// Turns statements into blocks of a given width.
import ./boxes { Block, has_room, leaf, shape_of, side_by_side, stack }
import ./chart { Branch, Decision, Repetition, Statement }
import ./content { Content, Fan }
import ./metrics { Minimum, bar_width, padding }
import ./panels { needed, needed_across, needed_by, needed_by_branch }
import ./shape { body_shape, branch_shape, figure_shape, statement_shape }
import ./widths
import ./wrap { Wrapped }

fn wrapped(text: Str, width: Int) -> Wrapped {
  claim result.text == text

  Wrapped(text, width - padding)
}

// Lays out a whole figure or one branch, from the top down.
//
// `spare_rows` is how much taller that can still get without making the figure taller, because
// something beside it is taller. With `--narrow-empty`, an empty case may use such rows to wrap its
// label into less width. Only `Layout.branch_blocks` hands them out.
type Layout { minimum: Minimum, spare_rows: Int }

// The block of a whole chart or panel, below its caption.
pub fn figure_block(caption: Text?, body: [Statement], minimum: Minimum, width: Int) -> Block {
  proved require needed(body, minimum) <= width
  claim result.width == width and has_room(result, minimum)
  claim shape_of(result) == figure_shape(caption, body)

  var layout = Layout { minimum, spare_rows: 0 }
  block = layout.body_block(body, width)
  text = caption else return block
  words = wrapped(text, width)
  stack([leaf(width, words.lines.size, :caption(words)), block])
}

fn Layout.body_block(edit self, body: [Statement], width: Int) -> Block {
  proved require needed(body, @minimum) <= width
  claim result.width == width and has_room(result, @minimum)
  claim shape_of(result) == body_shape(body)

  if body.is_empty() { return leaf(width, 1, :empty_body) }
  stack(body.map(statement => @statement_block(statement, width)))
}

fn Layout.statement_block(edit self, statement: Statement, width: Int) -> Block {
  proved require needed_by(statement, @minimum) <= width
  claim result.width == width and has_room(result, @minimum)
  claim shape_of(result) == statement_shape(statement)

  match statement {
    :step(text) => {
      words = wrapped(text, width)
      leaf(width, words.lines.size, :step(words))
    }
    :repetition(repetition) => @repetition_block(repetition, width)
    :decision(decision) => @decision_block(decision, width)
    :panel(panel) => leaf(width, 1, :reference(panel.number))
  }
}

fn Layout.repetition_block(edit self, repetition: Repetition, width: Int) -> Block {
  proved require needed_by(:repetition(repetition), @minimum) <= width
  claim result.width == width and has_room(result, @minimum)
  claim shape_of(result) == statement_shape(:repetition(repetition))

  words = wrapped(repetition.text, width)
  test_block = leaf(width, words.lines.size, :loop_test(words, repetition.position))
  body = @body_block(repetition.body, width - bar_width)
  inside = side_by_side([leaf(bar_width, 1, :loop_bar(repetition.position)), body])
  match repetition.position {
    :before => stack([test_block, inside])
    :after => stack([inside, test_block])
  }
}

fn Layout.decision_block(edit self, decision: Decision, width: Int) -> Block {
  proved require needed_by(:decision(decision), @minimum) <= width
  claim result.width == width and has_room(result, @minimum)
  claim shape_of(result) == statement_shape(:decision(decision))

  columns = @branch_blocks(decision.branches, width)
  words = wrapped(decision.question.text(), width)
  fan = Fan { edges: inner_edges(columns), has_answers: decision.question is :condition(_) }
  height = words.lines.size + 1
  head: Content = if decision.question is :more_cases {
    :more_cases(fan)
  } else {
    :question(words, fan)
  }

  stack([leaf(width, height, head), side_by_side(columns)])
}

// Returns where each column but the first begins.
fn inner_edges(columns: [Block]) -> List<Int> {
  List.filled_by(columns.size - 1, at => columns[..=at].sum(column => column.width))
}

// Branches stand side by side, so each has spare rows of its own, and none takes another's. The
// decision grows as far as the one with the fewest left, and only those remain for what's below it.
fn Layout.branch_blocks(edit self, branches: [Branch], width: Int) -> List<Block> {
  require branches.size > 0
  proved require needed_across(branches, @minimum) <= width
  claim result.sum(column => column.width) == width
  claim every column in result { has_room(column, @minimum) }
  claim result.map(column => shape_of(column)) == branches.map(branch => branch_shape(branch))

  shares = widths.choose(branches, @minimum, width, @spare_rows)
  var columns = List<Block>()
  for at, branch in branches {
    invariant columns.map(column => shape_of(column))
      == branches[..at].map(done => branch_shape(done))
    invariant every column in columns { has_room(column, @minimum) }

    var inner = Layout { minimum: @minimum, spare_rows: shares[at].spare_rows }
    columns.push(inner.branch_block(branch, shares[at].width))
    @spare_rows = min(@spare_rows, inner.spare_rows)
  }

  columns
}

fn Layout.branch_block(edit self, branch: Branch, width: Int) -> Block {
  proved require needed_by_branch(branch, @minimum) <= width
  claim result.width == width and has_room(result, @minimum)
  claim shape_of(result) == branch_shape(branch)

  body = if branch.body.is_empty() {
    leaf(width, 1, :empty_branch)
  } else {
    @body_block(branch.body, width)
  }

  label = branch.label else return body
  words = wrapped(label, width)
  stack([leaf(width, words.lines.size, :case_label(words)), body])
}
