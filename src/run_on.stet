// A run-on is a line that has a step beside its keyword, such as "if x then print x". It's refused,
// since that step would be drawn in the wrong box. `run_ons_in` finds each way in which a line
// looks like one, and `counts` says which of those ways count where the line stands.
import ./folded { Folded }
import ./keywords { Keywords, Role }

// What the step should have been indented below.
table Owner  | noun: Str {
  branch     | "branch"
  repetition | "loop"
}

// Where the step is. A line may have several of these, and the first that counts is reported.
pub type RunOn =
  | joined_to_else      // "そうでなければ帽子をかぶる"
  | after_test(Owner)   // "if x then print x" or "repeat 3 times: print x", whose test has ended
  | after_else          // "else print x"
  | after_then          // "then print x"
  | after_colon(Owner)  // "while x: print x" or "1: print x", whose colon may be part of the test

// Where a line stands.
pub type Place =
  | statement         // where it's read by itself, as a statement or a case's label
  | over_no_steps     // as the test of a branch or a loop that has no steps below it
  | after_if          // straight after an if or an else if that lacks its "then"
  | after_branch      // after a yes branch or a level case, where the next statement could begin
  | first_case        // as a switch's first case
  | after_case        // inside a switch, after a case
  | after_others      // inside a switch, after its else
  | instead_of_label  // among indented cases, with no keyword and no final colon

// Anywhere else, the same words are harmless: "then stir" and "default value = 0" are steps.
//
// A joined else is only a guess from a line's first characters, so it counts just where an else
// could stand. A whole test is left out of `after_branch`, since that line is checked again as the
// next statement.
pub table counts(place: Place, run_on: RunOn) -> Bool {
  :statement        | :after_test(_)                    => true
  :over_no_steps    | :after_colon(_)                   => true
  :after_if         | :after_then                       => true
  :after_branch     | :after_else or :joined_to_else    => true
  :first_case       | :after_else                       => true
  :after_case       | :after_test(_) or :after_else or :joined_to_else => true
  :after_others     | :after_test(_) or :after_else     => true
  :instead_of_label | :after_test(_) or :after_colon(_) => true
  _                 | _                                 => false
}

pub fn RunOn.problem(self) -> Text {
  owner: Owner = match self {
    :after_test(named) | :after_colon(named) => named
    :joined_to_else | :after_else | :after_then => :branch
  }

  "a {owner.noun}'s steps go on their own lines, indented below it"
}

// `role` is what the whole line matches, or none if it has no keyword.
pub fn run_ons_in(line: Folded, role: Role?, keywords: Keywords) -> List<RunOn> {
  var found = List<RunOn>()
  if role is not some(:otherwise | :next_decision) and keywords.has_text_joined_to_else(line) {
    found.push(:joined_to_else)
  }

  if owner_after_test(line, role, keywords) is some(owner) { found.push(:after_test(owner)) }
  if has_step_after_else(line, role, keywords) { found.push(:after_else) }
  if role != :then and keywords.has_text_after_then(line) { found.push(:after_then) }
  if owner_after_colon(line, role) is some(owner) { found.push(:after_colon(owner)) }
  found
}

// What a line of this role is the test of, if its steps come after it.
table owner_of(role: Role) -> Owner? {
  :decision or :next_decision or :choice                    => :branch
  :while_loop or :counted_loop                              => :repetition
  :otherwise or :selection or :repeat or :until or :heading => none
  :end or :begin or :then or :next                          => none
}

fn owner_after_test(line: Folded, role: Role?, keywords: Keywords) -> Owner? {
  // A switch or a heading may turn out to be a plain step.
  may_be_step = role is none | some(:selection | :heading)
  is_an_if = role is some(:decision | :next_decision)
  if (may_be_step or is_an_if) and keywords.has_text_after_if_then(line) { return :branch }
  if not may_be_step { return none }
  keywords.roles_before_colons(line).filter_map(owner_of).first()
}

// The Spanish "si no escribir x" has the form of an if too. Only a final "then" rules out an else.
// In the same way, "case else print x" has the form of a case.
fn has_step_after_else(line: Folded, role: Role?, keywords: Keywords) -> Bool {
  keywords.has_text_after_else(line)
    and (role is none | some(:choice) or (role == :decision and not keywords.ends_with_then(line)))
}

// A line with no keyword may turn out to be a case's label.
fn owner_after_colon(line: Folded, role: Role?) -> Owner? {
  owner = try owner_of(role else :choice)
  if line.goes_on_after_colon() { owner } else { none }
}
