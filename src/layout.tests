import ./samples { Move, body_of, build, narrowest, narrowest_column, outline }
import ./wrap { Paragraph }

fn words_of(content: Content) -> Wrapped? {
  match content {
    :step(words) | :loop_test(words, _) | :question(words, _) | :case_label(words) => words
    else => none
  }
}

// Lists each cell as "x,y widthxheight" and its lines.
fn picture(text: Str, width: Int) -> List<Text> {
  figure_block(none, body_of(text), Minimum { width: 5 }, width).cells().map(cell => {
    boxes.Rect { x, y, width: across, height } = cell.area
    "{x},{y} {across}x{height} {words_of(cell.content)?.lines.join("|") else "-"}"
  })
}

test "a decision splits its box, and its empty branch has a column" {
  expect picture("a\nif x\n  b\n  c", 20)
    == ["0,0 20x1 a", "0,1 20x2 x", "0,3 10x1 b", "0,4 10x1 c", "10,3 10x2 -"]
}

test "a loop wraps around its body, from above or from below" {
  expect picture("while x\n  one two three", 12)
    == ["0,0 12x1 while x", "0,1 2x2 -", "2,1 10x2 one two|three"]
  expect picture("repeat\nuntil x", 12) == ["0,0 2x1 -", "2,0 10x1 -", "0,1 12x1 until x"]
}

test "each case has its label above it" {
  expect picture("switch n\n  case 1\n    a", 20)
    == ["0,0 20x2 n", "0,2 10x1 1", "0,3 10x1 a", "10,2 10x1 otherwise", "10,3 10x1 -"]
}

// A slow model that tries every way to divide every decision. A score is (cut words, rows).
const model_minimum = Minimum { width: 5 }

fn plus(a: (Int, Int), b: (Int, Int)) -> (Int, Int) { (a.0 + b.0, a.1 + b.1) }

// A word is cut if no line has it whole. East Asian text may break anywhere.
fn text_score(text: Str, width: Int) -> (Int, Int) {
  lines = Paragraph(text).lines(width - 1)
  words = text.words().filter(word => not word.chars.any(wrap.is_wide))
  (words.count(word => not lines.any(line => line.contains(word))), lines.size)
}

// Each decision's best score at each width, so that a deep one's splits are tried only once.
type Known = Map<(Text, Int), (Int, Int)>

fn best_score(body: [Statement], minimum: Minimum, width: Int) -> (Int, Int) {
  var known: Known = Map()
  body_score(body, minimum, width, edit known)
}

fn body_score(body: [Statement], minimum: Minimum, width: Int, edit known: Known) -> (Int, Int) {
  var total = (0, if body.is_empty() { 1 } else { 0 })
  for statement in body {
    total = plus(total, match statement {
      :step(text) => text_score(text, width)
      :panel(_) => (0, 1)
      :repetition(inner) =>
        plus(text_score(inner.text, width), body_score(inner.body, minimum, width - 2, edit known))
      :decision(decision) => {
        head = plus(text_score(decision.question.text(), width), (0, 1))
        key = (outline([statement]), width)
        best = known.get(key)
          else all_scores(decision.branches, minimum, width, edit known).min()
          else panic("it fits")
        known[key] = best
        plus(head, best)
      }
    })
  }

  total
}

fn all_scores(
  branches: [Branch],
  minimum: Minimum,
  width: Int,
  edit known: Known,
) -> List<(Int, Int)> {
  [first, ..] = branches else return if width == 0 { [(0, 0)] } else { [] }
  var scores = List<(Int, Int)>()
  others = branches[1..].sum(branch => narrowest_column(branch, minimum))
  for share in narrowest_column(first, minimum)..=width - others {
    rests = all_scores(branches[1..], minimum, width - share, edit known)
    if rests.is_empty() { continue }
    label = first.label.map(text => text_score(text, share)) else (0, 0)
    own = plus(label, body_score(first.body, minimum, share, edit known))
    for rest in rests { scores.push((own.0 + rest.0, max(own.1, rest.1))) }
  }

  scores
}

type Spare = Int where 0 <= it <= 9

fn score_of(block: Block) -> (Int, Int) {
  cuts = block.cells().sum(cell => {
    words = words_of(cell.content) else return 0
    text_score(words.text, cell.area.width).0
  })

  (cuts, block.height)
}

test "no other widths give a shorter chart without cutting more words" (
  moves: List<Move>,
  spare: Spare,
) {
  body = build(moves.first_items(9))
  width = narrowest(body, model_minimum) + spare
  expect score_of(figure_block(none, body, model_minimum, width))
    == best_score(body, model_minimum, width)
}

const narrowing = Minimum { width: 8, narrows_empty: true }

test "narrow empty columns never cost a row or a cut word" (moves: List<Move>, spare: Spare) {
  set_time_limit(120s)  // The model tries every split of every nested switch.
  body = build(moves.first_items(9))
  width = narrowest(body, narrowing) + spare
  expect score_of(figure_block(none, body, narrowing, width)) == best_score(body, narrowing, width)
}

test "the widths are the best for nine switches inside each other" {
  set_time_limit(120s)
  body = build(List.filled(9, Move.select(:long, 6, 1)))
  minimum = each(model_minimum, narrowing)
  width = narrowest(body, minimum) + 9
  expect score_of(figure_block(none, body, minimum, width)) == best_score(body, minimum, width)
}

type WordSize = Int where 1 <= it <= 25

// Each word has a letter of its own.
fn words_sized(sizes: [WordSize]) -> Text {
  List.filled_by(sizes.size, at => "{Char(u8('a' + at))}".repeat(sizes[at])).join(" ")
}

test "the widths are the best for words of any length, even those that must be cut" (
  yes: [WordSize; 3],
  no: [WordSize; 3],
  spare: Spare,
) {
  body = body_of("if x\n  {words_sized(yes)}\nelse\n  {words_sized(no)}")
  width = 2 * (model_minimum.width + spare)
  expect score_of(figure_block(none, body, model_minimum, width))
    == best_score(body, model_minimum, width)
}

test "two wordy branches and a nested one share a wide page as the model says" {
  body = body_of("""
    if the list has more than one entry
      swap the first entry with the smallest entry of the rest
      if it moved
        count one more exchange
      else
        note that this entry was in its place already
    else
      print that there was nothing at all to sort
    """)
  width = each(15..=85)
  expect score_of(figure_block(none, body, model_minimum, width))
    == best_score(body, model_minimum, width)
}

test "every column has the minimum width, and holds its text" (moves: List<Move>, spare: Spare) {
  body = build(moves.first_items(30))
  minimum = Minimum { width: 7, narrows_empty: each(false, true) }
  cells = figure_block(none, body, minimum, narrowest(body, minimum) + spare).cells()
  for at, cell in cells {
    below_label = if cell.content is :case_label(_) { at + 1 } else { at }
    is_narrowed = minimum.narrows_empty and cells[below_label].content is :empty_branch
    expect cell.content is :loop_bar(_) or cell.area.width >= if is_narrowed { 5 } else { 7 }
    words = words_of(cell.content) else continue
    expect words.lines == Paragraph(words.text).lines(cell.area.width - 1)
    expect words.lines.size <= cell.area.height
  }
}

fn empty_widths(text: Str) -> List<Int> {
  figure_block(none, body_of(text), narrowing, 85)
    .cells()
    .filter(cell => cell.content is :empty_branch)
    .map(cell => cell.area.width)
}

test "empty cases wrap their labels into the rows beside a taller column, the earlier one first" {
  (steps, expected) = each((9, [10, 10]), (10, [5, 10]), (11, [5, 5]))
  cases = "  switch n\n   case aaaa bbbb\n   else\n    b\n"
  expect empty_widths("if x\n" + " a\n".repeat(steps) + "else\n while y\n" + cases.repeat(2))
    == expected
}

// A chart's score if each text's box had the width that's given for it.
fn score_at(body: [Statement], given: Map<Text, Int>) -> (Int, Int) {
  var total = (0, if body.is_empty() { 1 } else { 0 })
  for statement in body {
    total = plus(total, match statement {
      :step(text) => given_score(text, given)
      :panel(_) => (0, 1)
      :repetition(inner) => plus(given_score(inner.text, given), score_at(inner.body, given))
      :decision(decision) => {
        columns = decision.branches.map(
          branch => plus(
            branch.label.map(text => given_score(text, given)) else (0, 0),
            score_at(branch.body, given),
          )
        )
        tallest = columns.map(column => column.1).max() else panic("it has columns")
        plus(
          given_score(decision.question.text(), given),
          (columns.sum(column => column.0), 1 + tallest),
        )
      }
    })
  }

  total
}

fn given_score(text: Str, given: Map<Text, Int>) -> (Int, Int) {
  text_score(text, given.get(text) else panic("each text has a box"))
}

test "an empty column is wider than 5 only if less would cost the chart a row or a cut word" (
  moves: List<Move>,
  spare: Spare,
) {
  body = build(moves.first_items(30))
  block = figure_block(none, body, narrowing, narrowest(body, narrowing) + 4 * spare)
  cells = block.cells()
  var given = Map<Text, Int>()
  for cell in cells {
    if words_of(cell.content) is some(words) { given[words.text] = cell.area.width }
  }

  expect score_at(body, given) == score_of(block)
  for decision in decisions_in(body) {
    if decision.branches.all(branch => branch.body.is_empty()) { continue }
    head = cells.first_where(cell => words_of(cell.content)?.text == decision.question.text())
      else panic("it's drawn")
    :question(_, fan) = head.content else panic("it's a question")
    sides = [0] + fan.edges + [head.area.width]
    for at, branch in decision.branches {
      width = sides[at + 1] - sides[at]
      if width == 5 or not branch.body.is_empty() { continue }
      label = branch.label else panic("only a label needs more than 5")
      var narrower = copy given
      narrower[label] = width - 1
      expect score_at(body, narrower) > score_of(block)
    }
  }
}

fn decisions_in(body: [Statement]) -> List<Decision> {
  body.flat_map(statement => match statement {
    :step(_) | :panel(_) => List<Decision>()
    :repetition(inner) => decisions_in(inner.body)
    :decision(inner) => inner.branches.flat_map(branch => decisions_in(branch.body)) + [inner]
  })
}
