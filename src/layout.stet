// Turns statements into blocks of a given width.
import ./boxes { Block, has_room, leaf, shape_of, side_by_side, stack }
import ./chart { Branch, Decision, Repetition, Statement }
import ./content { Content, Fan }
import ./metrics { Minimum, bar_width, padding }
import ./panels { needed, needed_by, needed_by_branch }
import ./shape { body_shape, branch_shape, figure_shape, statement_shape }
import ./widths
import ./wrap { Wrapped }

fn wrapped(text: Str, width: Int) -> Wrapped {
  claim result.text == text

  Wrapped(text, width - padding)
}

// The block of a whole chart or panel, below its caption.
pub fn figure_block(caption: Text?, body: [Statement], minimum: Minimum, width: Int) -> Block {
  proved require needed(body, minimum) <= width
  claim result.width == width and has_room(result, minimum)
  claim shape_of(result) == figure_shape(caption, body)

  var spare_rows = 0
  block = body_block(body, minimum, width, edit spare_rows)
  text = caption else return block
  words = wrapped(text, width)
  stack([leaf(width, words.lines.size, :caption(words)), block])
}

// `spare_rows` is how much the body can grow without making the chart taller. It loses the rows
// that narrow empty cases take to wrap their labels.
fn body_block(body: [Statement], minimum: Minimum, width: Int, edit spare_rows: Int) -> Block {
  proved require needed(body, minimum) <= width
  claim result.width == width and has_room(result, minimum)
  claim shape_of(result) == body_shape(body)

  if body.is_empty() { return leaf(width, 1, :empty_body) }
  stack(body.map(statement => statement_block(statement, minimum, width, edit spare_rows)))
}

fn statement_block(
  statement: Statement,
  minimum: Minimum,
  width: Int,
  edit spare_rows: Int,
) -> Block {
  proved require needed_by(statement, minimum) <= width
  claim result.width == width and has_room(result, minimum)
  claim shape_of(result) == statement_shape(statement)

  match statement {
    :step(text) => {
      words = wrapped(text, width)
      leaf(width, words.lines.size, :step(words))
    }
    :repetition(repetition) => repetition_block(repetition, minimum, width, edit spare_rows)
    :decision(decision) => decision_block(decision, minimum, width, edit spare_rows)
    :panel(panel) => leaf(width, 1, :reference(panel.number))
  }
}

fn repetition_block(
  repetition: Repetition,
  minimum: Minimum,
  width: Int,
  edit spare_rows: Int,
) -> Block {
  proved require needed_by(:repetition(repetition), minimum) <= width
  claim result.width == width and has_room(result, minimum)
  claim shape_of(result) == statement_shape(:repetition(repetition))

  words = wrapped(repetition.text, width)
  test_block = leaf(width, words.lines.size, :loop_test(words, repetition.position))
  body = body_block(repetition.body, minimum, width - bar_width, edit spare_rows)
  inside = side_by_side([leaf(bar_width, 1, :loop_bar(repetition.position)), body])
  match repetition.position {
    :before => stack([test_block, inside])
    :after => stack([inside, test_block])
  }
}

fn decision_block(decision: Decision, minimum: Minimum, width: Int, edit spare_rows: Int) -> Block {
  proved require needed_by(:decision(decision), minimum) <= width
  claim result.width == width and has_room(result, minimum)
  claim shape_of(result) == statement_shape(:decision(decision))

  shares = widths.choose(decision.branches, minimum, width, edit spare_rows)
  most_rows = spare_rows + (shares.map(share => share.rows).max() else panic("it has columns"))
  var columns = List<Block>(), edges = List<Int>(), edge = 0
  for at, branch in decision.branches {
    invariant columns.map(column => shape_of(column))
      == decision.branches[..at].map(done => branch_shape(done))
    invariant every column in columns { has_room(column, minimum) }

    var spare_here = most_rows - shares[at].rows
    columns.push(branch_block(branch, minimum, shares[at].width, edit spare_here))
    spare_rows = min(spare_rows, spare_here)
    if at > 0 { edges.push(edge) }
    edge += shares[at].width
  }

  words = wrapped(decision.question.text(), width)
  fan = Fan { edges, has_answers: decision.question is :condition(_) }
  height = words.lines.size + 1
  head: Content = if decision.question is :more_cases {
    :more_cases(fan)
  } else {
    :question(words, fan)
  }

  stack([leaf(width, height, head), side_by_side(columns)])
}

fn branch_block(branch: Branch, minimum: Minimum, width: Int, edit spare_rows: Int) -> Block {
  proved require needed_by_branch(branch, minimum) <= width
  claim result.width == width and has_room(result, minimum)
  claim shape_of(result) == branch_shape(branch)

  body = if branch.body.is_empty() {
    leaf(width, 1, :empty_branch)
  } else {
    body_block(branch.body, minimum, width, edit spare_rows)
  }

  label = branch.label else return body
  words = wrapped(label, width)
  stack([leaf(width, words.lines.size, :case_label(words)), body])
}
