// Chooses the widths of a decision's columns. It works out what each part would cost at every width
// that it could be given, from the inside out, and so compares all the ways to divide the room.
import ./chart { Branch, Statement }
import ./metrics { Minimum, bar_width, padding }
import ./panels { needed, needed_across, needed_by, needed_by_branch }
import ./wrap { Paragraph }

// Costs are compared field by field. `cuts` counts the words that are cut, and `rows` is the
// height. The others only break ties, toward less wrapping and then toward balanced columns.
data Cost { cuts: Int = 0, rows: Int = 0, lines: Int = 0, imbalance: Int = 0 }

Cost is Ordered

fn Cost.above(self, other: Cost) -> Cost {
  Cost { cuts: @cuts + other.cuts, rows: @rows + other.rows, lines: @lines + other.lines }
}

fn Cost.beside(self, other: Cost) -> Cost {
  Cost {
    cuts: @cuts + other.cuts,
    rows: max(@rows, other.rows),
    lines: @lines + other.lines,
    imbalance: @imbalance + other.imbalance,
  }
}

// A part's best cost at each width from `least` up to the widest that was asked for.
data Curve { least: Int, costs: List<Cost> }

fn Curve.of(least: Int, widest: Int, cost_at: fn(Int) -> Cost) -> Curve {
  Curve { least, costs: List.filled_by(widest - least + 1, spare => cost_at(least + spare)) }
}

fn Curve.at(self, width: Int) -> Cost { @costs[width - @least] }

fn Curve.widest(self) -> Int { @least + @costs.size - 1 }

fn Curve.above(self, other: Curve) -> Curve {
  Curve.of(max(@least, other.least), @widest(), width => @at(width).above(other.at(width)))
}

fn text_curve(text: Str, least: Int, widest: Int, extra_rows: Int = 0) -> Curve {
  paragraph = Paragraph(text)
  Curve.of(least, widest, width => {
    extent = paragraph.extent(width - padding)
    Cost { cuts: extent.cuts, rows: extent.lines + extra_rows, lines: extent.lines }
  })
}

fn body_curve(body: [Statement], minimum: Minimum, widest: Int) -> Curve {
  claim result.least == needed(body, minimum)

  var curve =
    Curve.of(minimum.width, widest, _ => Cost { rows: if body.is_empty() { 1 } else { 0 } })
  for statement in body {
    curve = curve.above(statement_curve(statement, minimum, widest))
  }

  curve
}

fn statement_curve(statement: Statement, minimum: Minimum, widest: Int) -> Curve {
  claim result.least == needed_by(statement, minimum)

  match statement {
    :step(text) => text_curve(text, minimum.width, widest)
    :repetition(repetition) => {
      var body = body_curve(repetition.body, minimum, widest - bar_width)
      body.least += bar_width
      text_curve(repetition.text, minimum.width, widest).above(body)
    }
    :decision(decision) => {
      columns = branches_curve(decision.branches, minimum, widest)
      text_curve(decision.question.text(), minimum.width, widest, extra_rows: 1).above(columns)
    }
    :panel(_) => Curve.of(minimum.width, widest, _ => Cost { rows: 1 })
  }
}

// Empty columns can give up room only if there's another kind to take it.
fn has_narrow_columns(branches: [Branch], minimum: Minimum) -> Bool {
  minimum.narrows_empty and 0 < branches.count(is_empty) < branches.size
}

fn is_empty(branch: Branch) -> Bool { branch.body.is_empty() }
fn is_filled(branch: Branch) -> Bool { not branch.body.is_empty() }

fn branches_curve(branches: [Branch], minimum: Minimum, widest: Int) -> Curve {
  claim result.least == needed_across(branches, minimum)

  if not has_narrow_columns(branches, minimum) {
    return together(column_curves(branches, minimum, widest), widest)
  }

  proof filter_sum(branches, is_empty, branch => needed_by_branch(branch, minimum))
  empty = together(column_curves(branches.filter(is_empty), minimum, widest), widest)
  filled = together(column_curves(branches.filter(is_filled), minimum, widest), widest)
  Curve.of(empty.least + filled.least, widest, width => {
    var spare_rows = 0
    narrowest_split(empty, filled, width, edit spare_rows).1
  })
}

fn column_curves(branches: [Branch], minimum: Minimum, widest: Int) -> List<Curve> {
  claim result.map(curve => curve.least)
    == branches.map(branch => needed_by_branch(branch, minimum))

  branches.map(branch => {
    var curve = if branch.body.is_empty() {
      Curve.of(minimum.empty_width(), widest, _ => Cost { rows: 1 })
    } else {
      body_curve(branch.body, minimum, widest)
    }

    if branch.label is some(label) { curve = curve.above(text_curve(label, curve.least, widest)) }

    // The sum of these is least when each column's width is in proportion to what it needs.
    for spare, edit cost in curve.costs { cost.imbalance = 100 * spare * spare / curve.least }
    curve
  })
}

// Returns, for each column, the curve of that column together with all those to its right.
fn joint_curves(take curves: List<Curve>, widest: Int) -> List<Curve> {
  claim result.size == (old curves).size
  claim every at, joint in result { joint.least == (old curves)[at..].sum(curve => curve.least) }

  for at in reverse 1..curves.size {
    invariant every index, curve in curves {
      curve.least
        == if index < at - 1 {
          (old curves)[index].least
        } else {
          (old curves)[index..].sum(each => each.least)
        }
    }

    least = curves[at - 1].least + curves[at].least
    joint = Curve.of(least, widest, width => best_split(curves[at - 1], curves[at], width).1)
    curves[at - 1] = joint
  }

  curves
}

fn together(take curves: List<Curve>, widest: Int) -> Curve {
  claim result.least == (old curves).sum(curve => curve.least)

  joint_curves(curves, widest)[0]
}

// Returns the best width for `left` when it shares `width` with `right`, and what both then cost.
fn best_split(left: Curve, right: Curve, width: Int) -> (Int, Cost) {
  claim if left.least + right.least <= width { left.least <= result.0 <= width - right.least }

  var best = (left.least, left.at(left.least).beside(right.at(width - left.least)))
  for share in left.least + 1..=width - right.least {
    cost = left.at(share).beside(right.at(width - share))
    if cost < best.1 { best = (share, cost) }
  }

  best
}

// Returns the least width for `left` that cuts no more words than the best one, and adds no more
// rows than are spare, and what both then cost. Only a case's label makes that over `left.least`.
fn narrowest_split(left: Curve, right: Curve, width: Int, edit spare_rows: Int) -> (Int, Cost) {
  claim if left.least + right.least <= width { left.least <= result.0 <= width - right.least }

  (best_share, best) = best_split(left, right, width)
  for share in left.least..best_share {
    cost = left.at(share).beside(right.at(width - share))
    if cost.cuts <= best.cuts and cost.rows <= best.rows + spare_rows {
      spare_rows -= cost.rows - best.rows
      return (share, cost)
    }
  }

  (best_share, best)
}

// A column's width, and the rows that it then needs.
pub data Share { width: Int, rows: Int }

pub spec fn suffice(shares: [Share], branches: [Branch], minimum: Minimum) -> Bool {
  shares.size == branches.size
    and every at, share in shares { share.width >= needed_by_branch(branches[at], minimum) }
}

// Divides `width` among a decision's branches. Narrow empty columns take the least that they can
// between them, and the others share the rest. Rows that their labels add come out of `spare_rows`.
pub fn choose(
  branches: [Branch],
  minimum: Minimum,
  width: Int,
  edit spare_rows: Int,
) -> List<Share> {
  require branches.size > 0
  proved require needed_across(branches, minimum) <= width
  claim result.size == branches.size and result.sum(share => share.width) == width
  claim suffice(result, branches, minimum)

  if not has_narrow_columns(branches, minimum) {
    return divide(column_curves(branches, minimum, width), width)
  }

  empty = column_curves(branches.filter(is_empty), minimum, width)
  filled = column_curves(branches.filter(is_filled), minimum, width)
  (share, _) =
    narrowest_split(together(empty, width), together(filled, width), width, edit spare_rows)
  in_order(branches, divide(empty, share), divide(filled, width - share))
}

fn divide(columns: List<Curve>, width: Int) -> List<Share> {
  require columns.size > 0
  proved require columns.sum(curve => curve.least) <= width
  claim result.size == columns.size and result.sum(share => share.width) == width
  claim every at, share in result { share.width >= columns[at].least }

  joint = joint_curves(columns, width)
  var shares = List<Share>(), left = width
  for at in 1..columns.size {
    invariant shares.size == at - 1 and shares.sum(done => done.width) + left == width

    (share, _) = best_split(columns[at - 1], joint[at], left)
    shares.push(Share { width: share, rows: columns[at - 1].at(share).rows })
    left -= share
  }

  shares.push(Share { width: left, rows: columns[columns.size - 1].at(left).rows })
  shares
}

// Puts the empty and the filled columns' shares back in the order of their branches.
fn in_order(branches: [Branch], empty: [Share], filled: [Share]) -> List<Share> {
  require empty.size == branches.count(is_empty) and filled.size == branches.count(is_filled)
  claim result.size == branches.size
  claim result.sum(share => share.width)
    == empty.sum(share => share.width) + filled.sum(share => share.width)
  claim every minimum: Minimum {
    if suffice(empty, branches.filter(is_empty), minimum)
        and suffice(filled, branches.filter(is_filled), minimum) {
      suffice(result, branches, minimum)
    }
  }

  var shares = List<Share>(), empties = 0
  for at, branch in branches {
    invariant shares.size == at
      and empties == branches[..at].count(is_empty)
      and at - empties == branches[..at].count(is_filled)
    invariant shares.sum(share => share.width)
      == empty[..empties].sum(share => share.width)
        + filled[..at - empties].sum(share => share.width)
    invariant every minimum: Minimum {
      if suffice(empty, branches.filter(is_empty), minimum)
          and suffice(filled, branches.filter(is_filled), minimum) {
        suffice(shares, branches[..at], minimum)
      }
    }

    if is_empty(branch) {
      shares.push(empty[empties])
      empties += 1
    } else {
      proof place_in_filter(branches, at, is_filled)
      shares.push(filled[at - empties])
    }
  }

  shares
}

// An item that passes a filter comes after just those earlier ones that pass it.
proof fn place_in_filter<T: Exact>(items: [T], at: Int, passes: fn(T) -> Bool) {
  require 0 <= at < items.size and passes(items[at])
  claim items[..at].count(passes) < items.filter(passes).size
    and identical(items.filter(passes)[items[..at].count(passes)], items[at])

  filter_join(items[..at], items[at..], passes)
  filter_join([items[at]], items[at + 1..], passes)
}
