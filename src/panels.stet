// Moves the parts that are too deep for the page to panels. It works from the outside in, so the
// outer structure stays in the main chart for as long as there's room for its columns.
import ./chart {
  Branch, Decision, Panel, Repetition, Statement, written, written_branch, written_statement,
}
import ./metrics { ColumnWidth, bar_width }

// A page has to hold two columns, or moving a decision to a panel wouldn't help.
pub data Room { page: Int, minimum: ColumnWidth } where page >= 2 * minimum

// The width that a body needs when every column in it has the minimum width.
pub spec fn needed(body: [Statement], minimum: Int) -> Int {
  if body.size == 0 { return minimum }
  max(needed(body[..body.size - 1], minimum), needed_by(body[body.size - 1], minimum))
}

pub spec fn needed_by(statement: Statement, minimum: Int) -> Int {
  match statement {
    :step(_) | :panel(_) => minimum
    :repetition(repetition) => bar_width + needed(repetition.body, minimum)
    :decision(decision) => decision.branches.sum(branch => needed(branch.body, minimum))
  }
}

fn least_width(body: [Statement], minimum: ColumnWidth) -> Int {
  claim result == needed(body, minimum)

  var least: Int = minimum
  for statement in body { least = max(least, least_width_of(statement, minimum)) }

  least
}

fn least_width_of(statement: Statement, minimum: ColumnWidth) -> Int {
  claim result == needed_by(statement, minimum)

  match statement {
    :step(_) | :panel(_) => minimum
    :repetition(repetition) => bar_width + least_width(repetition.body, minimum)
    :decision(decision) => decision.branches.sum(branch => least_width(branch.body, minimum))
  }
}

// Returns a body that fits the page. What's in a new panel isn't fitted yet. `count` is the number
// of panels so far.
pub fn fit(body: [Statement], room: Room, edit count: Int) -> List<Statement> {
  claim written(result) == written(body)
  claim if needed(body, room.minimum) <= room.page { result == body }

  fit_body(body, room.page, room, edit count)
}

fn fit_body(body: [Statement], width: Int, room: Room, edit count: Int) -> List<Statement> {
  claim written(result) == written(body)
  claim if needed(body, room.minimum) <= width { result == body }

  if least_width(body, room.minimum) <= width { return copy body }
  var fitted = List<Statement>()
  for statement in body {
    fitted.push(fit_statement(statement, width, room, edit count))
  }

  fitted
}

fn fit_statement(statement: Statement, width: Int, room: Room, edit count: Int) -> Statement {
  claim written_statement(result) == written_statement(statement)

  match statement {
    :step(_) | :panel(_) => statement
    :repetition(repetition) => {
      if bar_width + room.minimum > width { return move_out(statement, edit count) }
      body = fit_body(repetition.body, width - bar_width, room, edit count)
      :repetition(Repetition { text: repetition.text, position: repetition.position, body })
    }
    :decision(decision) => {
      columns = width / room.minimum
      if decision.branches.size <= columns {
        return fit_decision(decision, width, room, edit count)
      }

      if width < room.page { return move_out(statement, edit count) }
      fit_decision(fold_cases(decision, columns), width, room, edit count)
    }
  }
}

fn move_out(statement: Statement, edit count: Int) -> Statement {
  claim written_statement(result) == written_statement(statement)

  count += 1
  :panel(Panel { number: count, body: [statement] })
}

// Gives a switch with too many cases for any page just `columns` branches, by putting all the later
// cases in the last one. They won't fit there, so they go on to a panel.
fn fold_cases(decision: Decision, columns: Int) -> Decision {
  require 2 <= columns < decision.branches.size
  claim written_statement(:decision(result)) == written_statement(:decision(decision))

  later = Decision { question: :more_cases, branches: copy decision.branches[columns - 1..] }
  var branches = copy decision.branches[..columns - 1]
  branches.push(Branch { body: [:decision(later)] })
  Decision { question: decision.question, branches }
}

// Each branch may use all the width that the earlier ones left and the later ones haven't reserved.
fn fit_decision(decision: Decision, width: Int, room: Room, edit count: Int) -> Statement {
  claim written_statement(result) == written_statement(:decision(decision))

  reserved = reserve(decision.branches, width, room.minimum)
  var branches = List<Branch>(), spare = width - reserved.sum()
  for at, branch in decision.branches {
    invariant branches.flat_map(done => written_branch(done))
      == decision.branches[..at].flat_map(done => written_branch(done))

    body = fit_body(branch.body, reserved[at] + spare, room, edit count)
    spare -= least_width(body, room.minimum) - reserved[at]
    branches.push(Branch { label: branch.label, body })
  }

  :decision(Decision { question: decision.question, branches })
}

// Reserves the minimum for every branch, and then all that it needs for as many as possible, the
// narrowest first. That keeps one deep branch from pushing its small neighbors out to panels.
fn reserve(branches: [Branch], width: Int, minimum: ColumnWidth) -> List<Int> {
  needs = branches.map(branch => least_width(branch.body, minimum))
  var reserved = List.filled(branches.size, Int(minimum)), spare = width - branches.size * minimum
  for at in List.filled_by(needs.size, at => at).sorted_by(at => needs[at]) {
    extra = needs[at] - minimum
    if extra > spare { break }
    reserved[at] = needs[at]
    spare -= extra
  }

  reserved
}
