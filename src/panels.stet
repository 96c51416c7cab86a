// Moves the parts that are too deep for the page to panels. It works from the outside in, so the
// outer structure stays in the main chart for as long as there's room for its columns.
part proofs/panels

import ./chart {
  Branch, Decision, Panel, Repetition, Statement, is_whole, is_whole_statement, panels_in,
  panels_in_statement, written, written_branch, written_statement,
}
import ./metrics { Minimum, bar_width, empty_minimum }

// A page has to hold two columns, or moving a decision to a panel wouldn't help.
pub data Room { page: Int, minimum: Minimum } where page >= 2 * minimum.width

// The width that a body needs when every column in it has its minimum width.
pub spec fn needed(body: [Statement], minimum: Minimum) -> Int {
  claim result >= minimum.width
  claim every statement in body { needed_by(statement, minimum) <= result }

  if body.size == 0 { return minimum.width }
  max(needed(body[..body.size - 1], minimum), needed_by(body[body.size - 1], minimum))
}

pub spec fn needed_by(statement: Statement, minimum: Minimum) -> Int {
  match statement {
    :step(_) | :panel(_) => minimum.width
    :repetition(repetition) => bar_width + needed(repetition.body, minimum)
    :decision(decision) => max(minimum.width, needed_across(decision.branches, minimum))
  }
}

pub spec fn needed_across(branches: [Branch], minimum: Minimum) -> Int {
  branches.sum(branch => needed_by_branch(branch, minimum))
}

pub spec fn needed_by_branch(branch: Branch, minimum: Minimum) -> Int {
  if branch.body.size == 0 { empty_minimum(minimum) } else { needed(branch.body, minimum) }
}

// The width that these columns need if all that's nested in them is left out.
pub spec fn needed_bare(branches: [Branch], minimum: Minimum) -> Int {
  branches.sum(branch => minimum_of(branch, minimum))
}

// A column's least width if all that's nested in it moves out.
pub spec fn minimum_of(branch: Branch, minimum: Minimum) -> Int {
  if branch.body.size == 0 { empty_minimum(minimum) } else { minimum.width }
}

// No panel in the body could come back without the body outgrowing `width`. That's so even if
// all that's nested in the panel's one statement were left behind.
pub spec fn moved_only_for_room(body: [Statement], width: Int, minimum: Minimum) -> Bool {
  every statement in body { moved_only_for_room_in(statement, width, minimum) }
}

pub spec fn moved_only_for_room_in(statement: Statement, width: Int, minimum: Minimum) -> Bool {
  match statement {
    :step(_) => true
    :repetition(repetition) => moved_only_for_room(repetition.body, width - bar_width, minimum)
    :decision(decision) => every branch in decision.branches {
      // A branch could have all the room that the others don't need.
      moved_only_for_room(
        branch.body,
        width - needed_across(decision.branches, minimum) + needed_by_branch(branch, minimum),
        minimum,
      )
    }
    :panel(panel) => match panel.body {
      [:repetition(_)] => bar_width + minimum.width > width
      [:decision(decision)] => needed_bare(decision.branches, minimum) > width
      else => false
    }
  }
}

// Each decision that stays, at any depth, keeps all its columns, or else as many as the page has
// room for. The rule above doesn't say so, since it only asks whether all of a switch's later cases
// could come back at once. What moves is left as it was, so that no switch reaches a panel already
// split.
pub spec fn keeps_columns(body: [Statement], fitted: [Statement], room: Room) -> Bool {
  fitted == body
    or (fitted.size == body.size
      and every at, kept in fitted { keeps_columns_in(body[at], kept, room) })
}

pub spec fn keeps_columns_in(statement: Statement, fitted: Statement, room: Room) -> Bool {
  match fitted {
    :step(_) => fitted == statement
    :panel(panel) => panel.body == [statement]
    :repetition(kept) =>
      statement is :repetition(whole) and keeps_columns(whole.body, kept.body, room)
    :decision(kept) => {
      :decision(whole) = statement else return false
      columns = kept.branches.size
      is_split = columns < whole.branches.size
      is_full = is_split
        and needed_bare(whole.branches[..columns], room.minimum) + room.minimum.width > room.page
      (columns == whole.branches.size or is_full) and every at, branch in kept.branches {
        if is_split and at == columns - 1 {
          refers_to_cases(branch.body, whole.branches[at..])
        } else {
          keeps_columns(whole.branches[at].body, branch.body, room)
        }
      }
    }
  }
}

pub spec fn refers_to_cases(body: [Statement], cases: [Branch]) -> Bool {
  body is [:panel(panel)] and panel.body is [:decision(later)] and later.branches == cases
}

// These are the panels after the `before`th, up to the `after`th, and nothing has left them yet.
pub spec fn are_new(panels: [Panel], before: Int, after: Int) -> Bool {
  after == before + panels.size
    and every at, panel in panels { panel.number == before + at + 1 and is_whole(panel.body) }
}

// Each `compute_` function works out the spec function that it's named after. The two are kept
// apart, so that one slip can't change both the code and what it's checked against.
fn compute_needed(body: [Statement], minimum: Minimum) -> Int {
  claim result == needed(body, minimum)

  var least: Int = minimum.width
  for statement in body { least = max(least, compute_needed_by(statement, minimum)) }

  least
}

fn compute_needed_by(statement: Statement, minimum: Minimum) -> Int {
  claim result == needed_by(statement, minimum)

  match statement {
    :step(_) | :panel(_) => minimum.width
    :repetition(repetition) => bar_width + compute_needed(repetition.body, minimum)
    :decision(decision) =>
      max(minimum.width, decision.branches.sum(branch => compute_needed_by_branch(branch, minimum)))
  }
}

fn compute_needed_by_branch(branch: Branch, minimum: Minimum) -> Int {
  claim result == needed_by_branch(branch, minimum)

  if branch.body.is_empty() { minimum.empty_width() } else { compute_needed(branch.body, minimum) }
}

fn compute_minimum_of(branch: Branch, minimum: Minimum) -> Int {
  claim result == minimum_of(branch, minimum)

  if branch.body.is_empty() { minimum.empty_width() } else { minimum.width }
}

// Returns a body that fits the page. What's in a new panel isn't fitted yet. `count` is the number
// of panels so far.
pub fn fit(body: [Statement], room: Room, edit count: Int) -> List<Statement> {
  proved require is_whole(body)
  claim written(result) == written(body)
  claim if needed(body, room.minimum) <= room.page { result == body }
  claim needed(result, room.minimum) <= room.page
  claim moved_only_for_room(result, room.page, room.minimum)
  claim keeps_columns(body, result, room)
  claim are_new(panels_in(result), old count, count)

  fit_body(body, room.page, room, edit count)
}

fn fit_body(body: [Statement], width: Int, room: Room, edit count: Int) -> List<Statement> {
  proved require is_whole(body) and width >= room.minimum.width
  claim written(result) == written(body)
  claim if needed(body, room.minimum) <= width { result == body }
  claim needed(result, room.minimum) <= width
  claim moved_only_for_room(result, width, room.minimum)
  claim keeps_columns(body, result, room)
  claim are_new(panels_in(result), old count, count)

  proof nothing_moved(body, width, room.minimum)
  if compute_needed(body, room.minimum) <= width { return copy body }
  var fitted = List<Statement>()
  for statement in body {
    fitted.push(fit_statement(statement, width, room, edit count))
  }

  fitted
}

fn fit_statement(statement: Statement, width: Int, room: Room, edit count: Int) -> Statement {
  proved require is_whole_statement(statement) and width >= room.minimum.width
  claim written_statement(result) == written_statement(statement)
  claim needed_by(result, room.minimum) <= width
  claim moved_only_for_room_in(result, width, room.minimum)
  claim keeps_columns_in(statement, result, room)
  claim are_new(panels_in_statement(result), old count, count)

  match statement {
    :step(_) | :panel(_) => statement
    :repetition(repetition) => {
      if bar_width + room.minimum.width > width { return move_out(statement, edit count) }
      body = fit_body(repetition.body, width - bar_width, room, edit count)
      :repetition(Repetition { text: repetition.text, position: repetition.position, body })
    }
    :decision(decision) => {
      if decision.branches.sum(branch => compute_minimum_of(branch, room.minimum)) <= width {
        return fit_decision(decision, width, room, edit count)
      }

      if width < room.page { return move_out(statement, edit count) }
      folded = fold_cases(decision, most_columns(decision.branches, width, room.minimum))
      fitted = fit_decision(folded, width, room, edit count)
      proof later_cases_move(decision, folded, fitted, width, room)
      fitted
    }
  }
}

fn move_out(statement: Statement, edit count: Int) -> Statement {
  claim written_statement(result) == written_statement(statement)

  count += 1
  :panel(Panel { number: count, body: [statement] })
}

// Counts the first cases that fit in `width`, and one column more to refer to the rest.
fn most_columns(branches: [Branch], width: Int, minimum: Minimum) -> Int {
  proved require 2 * minimum.width <= width < needed_bare(branches, minimum)
  claim 2 <= result < branches.size
  claim needed_bare(branches[..result - 1], minimum) + minimum.width <= width
  claim needed_bare(branches[..result], minimum) + minimum.width > width

  var columns = 0, used: Int = minimum.width
  while used <= width {
    invariant columns <= branches.size
      and used == needed_bare(branches[..columns], minimum) + minimum.width

    used += compute_minimum_of(branches[columns], minimum)
    columns += 1
  }

  columns
}

// Gives a switch with too many cases for any page just `columns` branches, by putting all the later
// cases in the last one. They won't fit there, so they go on to a panel.
fn fold_cases(decision: Decision, columns: Int) -> Decision {
  require 2 <= columns < decision.branches.size
  claim written_statement(:decision(result)) == written_statement(:decision(decision))
  claim result.branches.size == columns
  claim if is_whole_statement(:decision(decision)) { is_whole_statement(:decision(result)) }

  later = Decision { question: :more_cases, branches: copy decision.branches[columns - 1..] }
  var branches = copy decision.branches[..columns - 1]
  branches.push(Branch { body: [:decision(later)] })
  Decision { question: decision.question, branches }
}

// Each branch may use all the width that the earlier ones left and the later ones haven't reserved.
fn fit_decision(decision: Decision, width: Int, room: Room, edit count: Int) -> Statement {
  proved require is_whole_statement(:decision(decision)) and width >= room.minimum.width
  proved require needed_bare(decision.branches, room.minimum) <= width
  claim written_statement(result) == written_statement(:decision(decision))
  claim needed_by(result, room.minimum) <= width
  claim moved_only_for_room_in(result, width, room.minimum)
  claim result is :decision(kept) and kept.branches.size == decision.branches.size
  claim keeps_columns_in(:decision(decision), result, room)
  claim are_new(panels_in_statement(result), old count, count)

  minimum = room.minimum
  reserved = reserve(decision.branches, width, minimum)
  var branches = List<Branch>(), spare = width - reserved.sum()
  for at, branch in decision.branches {
    invariant branches.flat_map(done => written_branch(done))
      == decision.branches[..at].flat_map(done => written_branch(done))
    invariant spare >= 0
    invariant spare + needed_across(branches, minimum) + reserved[at..].sum() == width
    invariant every done in branches {
      moved_only_for_room(done.body, needed_by_branch(done, minimum) + spare, minimum)
    }

    invariant are_new(branches.flat_map(done => panels_in(done.body)), old count, count)

    if branch.body.is_empty() {
      branches.push(branch)
      continue
    }

    body = fit_body(branch.body, reserved[at] + spare, room, edit count)
    spec before = spare
    spare -= compute_needed(body, minimum) - reserved[at]

    // The spare width never grows, so what an earlier branch had no room for still doesn't fit.
    prove every done in branches {
      moved_only_for_room(done.body, needed_by_branch(done, minimum) + spare, minimum)
    } by {
      own = needed_by_branch(done, minimum)
      holds_when_narrower(done.body, own + before, own + spare, minimum)
    }

    branches.push(Branch { label: branch.label, body })
  }

  :decision(Decision { question: decision.question, branches })
}

// Reserves the minimum for every branch, and then all that it needs for as many as possible, the
// narrowest first. That keeps one deep branch from pushing its small neighbors out to panels.
fn reserve(branches: [Branch], width: Int, minimum: Minimum) -> List<Int> {
  proved require needed_bare(branches, minimum) <= width
  claim result.size == branches.size and result.sum() <= width
  claim every at, share in result {
    share == minimum_of(branches[at], minimum) or share == needed_by_branch(branches[at], minimum)
  }

  needs = branches.map(branch => compute_needed_by_branch(branch, minimum))
  var reserved = branches.map(branch => compute_minimum_of(branch, minimum))
  var spare = width - reserved.sum()
  for at in List.filled_by(needs.size, at => at).sorted_by(at => needs[at]) {
    invariant spare >= 0 and reserved.size == branches.size and reserved.sum() + spare <= width

    extra = needs[at] - reserved[at]
    if extra > spare { break }
    reserved[at] = needs[at]
    spare -= extra
  }

  reserved
}
