// Lemmas about whole trees. Each goes by induction, together with its twin for one statement.
part of panels

proof fn nothing_moved(body: [Statement], width: Int, minimum: Minimum) {
  require is_whole(body)
  claim panels_in(body).size == 0 and moved_only_for_room(body, width, minimum)

  prove every statement in body {
    panels_in_statement(statement).size == 0 and moved_only_for_room_in(statement, width, minimum)
  } by {
    nothing_moved_in(statement, width, minimum)
  }
}

proof fn nothing_moved_in(statement: Statement, width: Int, minimum: Minimum) {
  require is_whole_statement(statement)
  claim panels_in_statement(statement).size == 0
    and moved_only_for_room_in(statement, width, minimum)

  if statement is :decision(decision) {
    prove every branch in decision.branches { panels_in(branch.body).size == 0 } by {
      nothing_moved(branch.body, width, minimum)
    }
  }
}

proof fn holds_when_narrower(body: [Statement], width: Int, narrower: Int, minimum: Minimum) {
  require narrower <= width and moved_only_for_room(body, width, minimum)
  claim moved_only_for_room(body, narrower, minimum)

  prove every statement in body { moved_only_for_room_in(statement, narrower, minimum) } by {
    holds_when_narrower_in(statement, width, narrower, minimum)
  }
}

proof fn holds_when_narrower_in(statement: Statement, width: Int, narrower: Int, minimum: Minimum) {
  require narrower <= width and moved_only_for_room_in(statement, width, minimum)
  claim moved_only_for_room_in(statement, narrower, minimum)

  if statement is :repetition(repetition) {
    holds_when_narrower(repetition.body, width - bar_width, narrower - bar_width, minimum)
  }
}

// With no room for one more column, the last one can't hold a switch's later cases.
proof fn later_cases_move(
  whole: Decision,
  folded: Decision,
  fitted: Statement,
  width: Int,
  room: Room,
) {
  spec last = folded.branches.size - 1

  require folded.branches.size < whole.branches.size
  require folded.branches[..last] == whole.branches[..last]
  require folded.branches[last].body is [:decision(later)]
    and later.branches == whole.branches[last..]
  require fitted is :decision(kept) and kept.branches.size == folded.branches.size
  require keeps_columns_in(:decision(folded), fitted, room)
  require max(needed_by(fitted, room.minimum), room.page)
    <= width
    < needed_bare(whole.branches, room.minimum)
  require needed_bare(whole.branches[..last + 1], room.minimum) + room.minimum.width > width

  claim keeps_columns_in(:decision(whole), fitted, room)

  if fitted is :decision(kept) {
    prove needed_across(kept.branches[..last], room.minimum)
      >= needed_bare(whole.branches[..last], room.minimum)
    prove needed(kept.branches[last].body, room.minimum)
      < needed_bare(whole.branches[last..], room.minimum)
    prove keeps_columns(folded.branches[last].body, kept.branches[last].body, room)
    prove needed_by(kept.branches[last].body[0], room.minimum)
      < needed_bare(whole.branches[last..], room.minimum)
    prove kept.branches[last].body[0] is not :decision(_)
  }
}
