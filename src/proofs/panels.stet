// Lemmas about whole trees. Each goes by induction, together with its twin for one statement.
part of panels

proof fn nothing_moved(body: [Statement], width: Int, minimum: Int) {
  require is_whole(body)
  claim panels_in(body).size == 0 and moved_only_for_room(body, width, minimum)

  prove every statement in body {
    panels_in_statement(statement).size == 0 and moved_only_for_room_in(statement, width, minimum)
  } by {
    nothing_moved_in(statement, width, minimum)
  }
}

proof fn nothing_moved_in(statement: Statement, width: Int, minimum: Int) {
  require is_whole_statement(statement)
  claim panels_in_statement(statement).size == 0
    and moved_only_for_room_in(statement, width, minimum)

  if statement is :decision(decision) {
    prove every branch in decision.branches { panels_in(branch.body).size == 0 } by {
      nothing_moved(branch.body, width, minimum)
    }
  }
}

proof fn holds_when_narrower(body: [Statement], width: Int, narrower: Int, minimum: Int) {
  require narrower <= width and moved_only_for_room(body, width, minimum)
  claim moved_only_for_room(body, narrower, minimum)

  prove every statement in body { moved_only_for_room_in(statement, narrower, minimum) } by {
    holds_when_narrower_in(statement, width, narrower, minimum)
  }
}

proof fn holds_when_narrower_in(statement: Statement, width: Int, narrower: Int, minimum: Int) {
  require narrower <= width and moved_only_for_room_in(statement, width, minimum)
  claim moved_only_for_room_in(statement, narrower, minimum)

  if statement is :repetition(repetition) {
    holds_when_narrower(repetition.body, width - bar_width, narrower - bar_width, minimum)
  }
}
