// Chooses the widths of a decision's columns. It works out what each part would cost at every width
// that it could be given, from the inside out, and so compares all the ways to divide the room.
import ./chart { Branch, Statement }
import ./metrics { Minimum, bar_width, padding }
import ./panels { needed, needed_across, needed_by, needed_by_branch }
import ./wrap { Paragraph }

// Costs are compared field by field. `cuts` counts the words that are cut, and `rows` is the
// height. The others only break ties, toward less wrapping and then toward balanced columns.
data Cost { cuts: Int = 0, rows: Int = 0, lines: Int = 0, imbalance: Int = 0 }

Cost is Ordered

fn Cost.above(self, other: Cost) -> Cost {
  Cost { cuts: @cuts + other.cuts, rows: @rows + other.rows, lines: @lines + other.lines }
}

fn Cost.beside(self, other: Cost) -> Cost {
  Cost {
    cuts: @cuts + other.cuts,
    rows: max(@rows, other.rows),
    lines: @lines + other.lines,
    imbalance: @imbalance + other.imbalance,
  }
}

// A part's best cost at each width from `least` up to the widest that was asked for.
data Curve { least: Int, costs: List<Cost> }

fn Curve.of(least: Int, widest: Int, cost_at: fn(Int) -> Cost) -> Curve {
  Curve { least, costs: List.filled_by(widest - least + 1, spare => cost_at(least + spare)) }
}

fn Curve.at(self, width: Int) -> Cost { @costs[width - @least] }

fn Curve.widest(self) -> Int { @least + @costs.size - 1 }

fn Curve.above(self, other: Curve) -> Curve {
  Curve.of(max(@least, other.least), @widest(), width => @at(width).above(other.at(width)))
}

// Both parts side by side, with each width split between them in the best way.
fn Curve.beside(self, other: Curve) -> Curve {
  Curve.of(@least + other.least, @widest(), width => best_split(self, other, width).1)
}

fn text_curve(text: Str, least: Int, widest: Int, extra_rows: Int = 0) -> Curve {
  paragraph = Paragraph(text)
  Curve.of(least, widest, width => {
    extent = paragraph.extent(width - padding)
    Cost { cuts: extent.cuts, rows: extent.lines + extra_rows, lines: extent.lines }
  })
}

fn body_curve(body: [Statement], minimum: Minimum, widest: Int) -> Curve {
  claim result.least == needed(body, minimum)

  var curve =
    Curve.of(minimum.width, widest, _ => Cost { rows: if body.is_empty() { 1 } else { 0 } })
  for statement in body {
    curve = curve.above(statement_curve(statement, minimum, widest))
  }

  curve
}

fn statement_curve(statement: Statement, minimum: Minimum, widest: Int) -> Curve {
  claim result.least == needed_by(statement, minimum)

  match statement {
    :step(text) => text_curve(text, minimum.width, widest)
    :repetition(repetition) => {
      var body = body_curve(repetition.body, minimum, widest - bar_width)
      body.least += bar_width
      text_curve(repetition.text, minimum.width, widest).above(body)
    }
    :decision(decision) => {
      columns = Columns(decision.branches, minimum, widest).curve(widest)
      text_curve(decision.question.text(), minimum.width, widest, extra_rows: 1).above(columns)
    }
    :panel(_) => Curve.of(minimum.width, widest, _ => Cost { rows: 1 })
  }
}

fn branch_curve(branch: Branch, minimum: Minimum, widest: Int) -> Curve {
  claim result.least == needed_by_branch(branch, minimum)

  var curve = if branch.body.is_empty() {
    Curve.of(minimum.empty_width(), widest, _ => Cost { rows: 1 })
  } else {
    body_curve(branch.body, minimum, widest)
  }

  if branch.label is some(label) { curve = curve.above(text_curve(label, curve.least, widest)) }

  // The sum of these is least when each column's width is in proportion to what it needs.
  for spare, edit cost in curve.costs { cost.imbalance = 100 * spare * spare / curve.least }
  curve
}

// A decision's narrow columns take the least of its width that they can between them, and its wide
// ones share the rest. Only `--narrow-empty` makes a column narrow.
type Kind = narrow | wide

// `later` is the curve of all the columns of the same kind to its right, if there are any.
data Column { kind: Kind, curve: Curve, later: Curve? }

// A decision's columns from the left, and the curve of all those of each kind, if there are any.
data Columns { all: List<Column> = [], narrow: Curve? = none, wide: Curve? = none }

// The width that the columns of one kind need between them.
spec fn least_of(columns: [Column], kind: Kind) -> Int {
  columns.sum(column => if column.kind == kind { column.curve.least } else { 0 })
}

// `joint` is none just if no column is of this kind, and otherwise needs what all of those do.
spec fn joins(joint: Curve?, columns: [Column], kind: Kind) -> Bool {
  match joint {
    some(curve) => curve.least == least_of(columns, kind) and curve.least > 0
    none => least_of(columns, kind) == 0
  }
}

// Each column needs what its branch does, and each joint curve what its columns do.
spec fn stand_for(columns: Columns, branches: [Branch], minimum: Minimum) -> Bool {
  columns.all.size == branches.size
    and joins(columns.narrow, columns.all, :narrow)
    and joins(columns.wide, columns.all, :wide)
    and least_of(columns.all, :narrow) + least_of(columns.all, :wide)
      == needed_across(branches, minimum)
    and every at, column in columns.all {
      column.curve.least == needed_by_branch(branches[at], minimum)
        and joins(column.later, columns.all[at + 1..], column.kind)
    }
}

fn Columns.new(branches: [Branch], minimum: Minimum, widest: Int) -> Columns {
  claim stand_for(result, branches, minimum)

  // Empty columns can give up room only if there's another to take it.
  narrows_empty = minimum.narrows_empty and branches.any(branch => not branch.body.is_empty())
  var columns = Columns {}
  for at in reverse 0..branches.size {
    invariant stand_for(columns, branches[at..], minimum)

    kind: Kind = if narrows_empty and branches[at].body.is_empty() { :narrow } else { :wide }
    columns.add_on_left(kind, branch_curve(branches[at], minimum, widest))
  }

  columns
}

fn Columns.add_on_left(edit self, kind: Kind, take curve: Curve) {
  edit joint = if kind == :narrow { @narrow } else { @wide }
  later = joint.take()
  joint = if later is some(rest) { curve.beside(rest) } else { copy curve }
  @all.insert(0, Column { kind, curve, later })
}

fn Columns.curve(self, widest: Int) -> Curve {
  least = (@narrow?.least else 0) + (@wide?.least else 0)
  Curve.of(least, widest, width => @split(width, spare_rows: 0).1)
}

// Returns how much of `width` the narrow columns take, and what all the columns then cost.
fn Columns.split(self, width: Int, spare_rows: Int) -> (Int, Cost) {
  wide = @wide else panic("a column is narrow only beside a wide one")
  narrow = @narrow else return (0, wide.at(width))
  narrowest_split(narrow, wide, width, spare_rows)
}

// Returns the best width for `left` when it shares `width` with `right`, and what both then cost.
fn best_split(left: Curve, right: Curve, width: Int) -> (Int, Cost) {
  claim if left.least + right.least <= width { left.least <= result.0 <= width - right.least }

  var best = (left.least, left.at(left.least).beside(right.at(width - left.least)))
  for share in left.least + 1..=width - right.least {
    cost = left.at(share).beside(right.at(width - share))
    if cost < best.1 { best = (share, cost) }
  }

  best
}

// Returns the least width for `left` that cuts no more words than the best one, and adds no more
// rows than are spare, and what both then cost. Only a case's label makes that over `left.least`.
fn narrowest_split(left: Curve, right: Curve, width: Int, spare_rows: Int) -> (Int, Cost) {
  claim if left.least + right.least <= width { left.least <= result.0 <= width - right.least }

  (best_share, best) = best_split(left, right, width)
  for share in left.least..best_share {
    cost = left.at(share).beside(right.at(width - share))
    if cost.cuts <= best.cuts and cost.rows <= best.rows + spare_rows { return (share, cost) }
  }

  (best_share, best)
}

// A column's width, and how many rows it can then grow by without making the chart taller.
pub data Share { width: Int, spare_rows: Int }

pub spec fn suffice(shares: [Share], branches: [Branch], minimum: Minimum) -> Bool {
  shares.size == branches.size
    and every at, share in shares { share.width >= needed_by_branch(branches[at], minimum) }
}

// Divides `width` among a decision's branches. The decision may be up to `spare_rows` taller
// than it has to be, if that lets its narrow columns wrap their labels into less width.
pub fn choose(branches: [Branch], minimum: Minimum, width: Int, spare_rows: Int) -> List<Share> {
  require branches.size > 0
  proved require needed_across(branches, minimum) <= width
  claim result.size == branches.size and result.sum(share => share.width) == width
  claim suffice(result, branches, minimum)

  columns = Columns(branches, minimum, width)

  // Any column can reach this height without making the chart taller.
  most_rows = columns.split(width, spare_rows: 0).1.rows + spare_rows
  var for_narrow = columns.split(width, spare_rows).0, for_wide = width - for_narrow
  var shares = List<Share>()
  for at, column in columns.all {
    invariant shares.sum(done => done.width) + for_narrow + for_wide == width
    invariant is_room_for(for_narrow, columns.all[at..], :narrow)
    invariant is_room_for(for_wide, columns.all[at..], :wide)

    // The last column of each kind takes all that's left for that kind.
    edit left = if column.kind == :narrow { for_narrow } else { for_wide }
    share = if column.later is some(later) { best_split(column.curve, later, left).0 } else { left }
    shares.push(Share { width: share, spare_rows: most_rows - column.curve.at(share).rows })
    left -= share
  }

  shares
}

// `width` is enough for the columns of this kind, and none of it is left over if there are none.
spec fn is_room_for(width: Int, columns: [Column], kind: Kind) -> Bool {
  if least_of(columns, kind) == 0 { width == 0 } else { width >= least_of(columns, kind) }
}
