// Reads indented pseudocode.
import ./chart { Branch, Chart, Decision, Repetition, Statement, is_whole, is_whole_statement }
import ./folded { Folded, without_colon }
import ./keywords { Block, Keywords, Role, block_of }
import ./mistake { Mistake }
import ./run_on { RunOn, run_ons_in }
import ./seen { Seen }
import ./source

// Deeper pseudocode is refused, since it could overflow the stack. An "else if" is one level.
const max_nesting = 1000

data Line {
  index: Size,                // among the lines that say something
  number: Int,                // in the file
  indent: Text,               // the spaces and tabs before it
  role: Role?,                // none for a plain step
  text: Text,                 // without its indentation or a first backslash
  words: Text,                // the text without its keyword
  named: List<Block> = [],    // what it can close, if it's a named closer
  is_escaped: Bool = false,   // it began with a backslash
  run_ons: List<RunOn> = [],  // each way in which it may have a step beside its keyword
}

type Parser { keywords: read Keywords, lines: List<Line>, next: Size = 0 }

fn classify_all(lines: [source.Line], keywords: Keywords) -> List<Line> {
  List.filled_by(lines.size, index => classify(index, lines[index], keywords))
}

fn classify(index: Size, line: source.Line, keywords: Keywords) -> Line {
  source.Line { number, indent, text } = line
  if text.strip_prefix("\\") is some(rest) and Seen(text).text != "\\" {
    return Line {
      index,
      number,
      indent,
      role: none,
      text: rest.trim(),
      words: "",
      is_escaped: true,
    }
  }

  folded = Folded(text)
  found = keywords.find(folded)
  Line {
    index,
    number,
    indent,
    role: found?.role,
    text,
    words: found?.words else "",
    named: found?.named else [],
    run_ons: run_ons_in(folded, found?.role, keywords),
  }
}

fn misread(line: Int, problem: Str) -> Mistake {
  Mistake { line, message: "{problem} (if this is a plain step, begin it with \\)" }
}

pub fn parse(text: Str, keywords: Keywords) -> List<Chart> {
  claim if succeeds {
    every chart in result { is_whole(chart.body) }
  }

  lines = classify_all(source.lines(text), keywords)
  margin = copy (lines.first() else return []).indent
  var parser = Parser { keywords, lines }, charts = List<Chart>()
  while parser.peek(margin) is not none { charts.push(parser.chart(margin)) }
  if parser.lines.get(parser.next) is some(line) {
    fail out_of_place(
      line,
      "the indentation matches no line above; check for a mix of tabs and spaces",
    )
  }

  charts
}

fn Parser.is_at(self, indent: Str) -> Bool {
  @lines.get(@next) is some(line) and line.indent == indent
}

// Returns the next line, if it has exactly this indentation.
fn Parser.peek(self, indent: Str) -> Line? {
  line = try @lines.get(@next)
  if line.indent == indent { line } else { none }
}

// Takes the next line, if it has this indentation and this role.
fn Parser.eat(edit self, indent: Str, role: Role) -> Line? {
  line = try @peek(indent)
  if line.role != role { return none }
  @next += 1
  line
}

// Returns the indentation of the line after `line`, if it's further in.
fn Parser.indent_below(self, line: Line) -> Text? {
  below = try @lines.get(line.index + 1)
  if below.indent != line.indent and below.indent.starts_with(line.indent) {
    below.indent
  } else {
    none
  }
}

fn Parser.has_body(self, line: Line) -> Bool { @indent_below(line) is not none }

fn Parser.closes(self, line: Line, opener: Line, block: Block) -> Bool {
  if line.role == :end { return line.named.is_empty() or line.named.has(block) }
  if opener.role != :counted_loop or line.is_escaped { return false }
  line.role == :next
    or (line.role is none and @keywords.is_next_with_name(Folded(line.text), opener.words))
}

// Takes the next line, if it closes the block that began with `opener`.
fn Parser.eat_closer(edit self, opener: Line, block: Block) -> Bool {
  line = @peek(opener.indent) else return false
  if not @closes(line, opener, block) { return false }
  @next += 1
  @expect_no_body(line, "it ends a block")
  true
}

// This is for a line that no block took as its closer.
fn expect_no_named_closer(line: Line) {
  if line.named.is_empty() { return }
  fail misread(
    line.number,
    "this closes nothing; a closer comes straight after its block, level with the first line",
  )
}

// The mistake for a line that can't stand where it does. A closer has a message of its own.
fn out_of_place(line: Line, message: Str) -> Mistake {
  expect_no_named_closer(line) catch mistake { return mistake }
  Mistake { line: line.number, message }
}

// A heading's chart is what's indented below it, or else all that follows up to its closer or the
// next heading. Either way, a "begin" at the margin continues it.
fn Parser.chart(edit self, margin: Str) -> Chart {
  claim if succeeds { is_whole(result.body) }

  heading = @eat(margin, :heading)
  title: Text? = if heading is some(line) { without_colon(line.text) } else { none }
  is_indented = heading is some(line) and @has_body(line)
  var body: List<Statement> = if heading is some(line) { @outermost(line, 0) } else { [] }
  while @peek(margin) is some(line) and line.role != :heading {
    if heading is some(opener) and @eat_closer(opener, :chart) { break }
    if @is_at_begin() {
      if @begin(line, 0, edit body) { break }
    } else if is_indented {
      break
    } else {
      body.push(@statement(line, 0))
    }
  }

  Chart { title, body }
}

// Reads a chart's outermost statements below `opener`, which is a heading or a "begin".
fn Parser.outermost(edit self, opener: Line, begins: Int) -> List<Statement> {
  claim if succeeds { is_whole(result) }

  indent = @indent_below(opener) else return []
  var body = List<Statement>()
  while @peek(indent) is some(line) {
    if @is_at_begin() {
      _ = @begin(line, begins, edit body)
    } else {
      body.push(@statement(line, 0))
    }
  }

  body
}

// With nothing indented below it, a "begin" is a plain step.
fn Parser.is_at_begin(self) -> Bool {
  @lines.get(@next) is some(line) and line.role == :begin and @has_body(line)
}

// Adds the statements below `line`, which is the next line, and returns true if it has a closer.
// `begins` is how many others it's inside.
fn Parser.begin(edit self, line: Line, begins: Int, edit body: List<Statement>) -> Bool {
  claim if succeeds and is_whole(old body) { is_whole(body) }

  @next += 1
  body.append(@outermost(line, deeper(line, begins)))
  @eat_closer(line, :chart)
}

// A "begin" that was meant to hold a branch's or a loop's steps would leave them outside it.
fn Parser.expect_no_begin(self) {
  if not @is_at_begin() { return }
  fail Mistake {
    line: @lines[@next].number,
    message: "lines are indented below this one, but a branch or a loop takes no begin; indent its steps straight below it",
  }
}

// Reads the statements that are indented below `opener`. There may be none.
fn Parser.body(edit self, opener: Line, depth: Int) -> List<Statement> {
  claim if succeeds { is_whole(result) }

  indent = @indent_below(opener) else {
    @expect_no_run_on(opener, :over_no_steps)
    @expect_no_begin()
    return []
  }

  var body = List<Statement>()
  while @peek(indent) is some(line) { body.push(@statement(line, depth)) }
  body
}

// Reads the statement that begins with `line`, which is the next line, and any closer.
fn Parser.statement(edit self, line: Line, depth: Int) -> Statement {
  claim if succeeds { is_whole_statement(result) }

  @expect_no_begin()
  @next += 1
  role = line.role else return @step(line)
  statement = match role {
    :decision => @decision(line, deeper(line, depth), line.indent)
    :selection => @selection(line, deeper(line, depth))
    :while_loop | :counted_loop => repetition(line, :before, @body(line, deeper(line, depth)))
    :repeat => @repeat(line, deeper(line, depth))
    :heading | :end | :begin | :then | :next => @step(line)
    :next_decision | :otherwise => {
      @expect_no_run_on(line, :statement)
      fail misread(line.number, "this branch follows no decision")
    }
    :choice => fail misread(line.number, "this case isn't indented below a switch")
    :until => fail misread(line.number, "this test follows no repeat")
  }

  if statement is not :step(_) and block_of(role) is some(block) { _ = @eat_closer(line, block) }
  statement
}

fn deeper(line: Line, depth: Int) -> Int {
  if depth >= max_nesting {
    fail Mistake { line: line.number, message: "this is nested more than {max_nesting} deep" }
  }

  depth + 1
}

fn Parser.step(self, line: Line) -> Statement {
  expect_no_named_closer(line)
  @expect_no_run_on(line, :statement)
  @expect_no_body(line)
  :step(line.text)
}

// This alone refuses a step on its keyword's line. run_on.stet says which count in each place.
fn Parser.expect_no_run_on(self, line: Line, place: run_on.Place) {
  for found in line.run_ons {
    if not run_on.counts(place, found) { continue }

    // "si no llueve" and "case else x" are an if and a case after all, if their branch follows.
    if found == :after_else and @opens_branch(line) { continue }
    fail misread(line.number, found.problem())
  }
}

fn Parser.opens_branch(self, line: Line) -> Bool {
  line.role is not none and (@has_body(line) or @then_after(line) is not none)
}

fn Parser.expect_no_body(
  self,
  line: Line,
  reason: Str = "it starts no decision or loop; check its keyword and the language",
) {
  if not @has_body(line) { return }
  expect_no_named_closer(@lines[@next])
  fail Mistake { line: line.number, message: "lines are indented below this one, but {reason}" }
}

// An if or an else if, its "then" if that has its own line, the yes branch, and any else if or
// else. `line` was just taken. `first` is the indentation of the if that began the chain.
fn Parser.decision(edit self, line: Line, depth: Int, first: Str) -> Statement {
  claim if succeeds { is_whole_statement(result) }

  @expect_no_run_on(line, :statement)
  then = @eat_then(line)
  yes = @yes_branch(line, then, depth)

  level = @else_indent(line, then, first)
  no: List<Statement> = if @eat(level, :next_decision) is some(next) {
    [@decision(next, deeper(next, depth), first)]
  } else if @eat_else(level) is some(otherwise) {
    @body(otherwise, depth)
  } else {
    []
  }

  @expect_end_of_decision(line, then)
  branches: List<Branch> = [Branch { body: yes }, Branch { body: no }]
  :decision(Decision { question: :condition(line.words), branches })
}

fn Parser.eat_then(edit self, line: Line) -> Line? {
  then = try @then_after(line)
  @expect_no_run_on(then, :after_if)
  @next += 1
  then
}

// Returns the line after an if or an else if, if it begins with the "then" that `line` lacks.
fn Parser.then_after(self, line: Line) -> Line? {
  then = try @lines.get(line.index + 1)
  is_its_own = (then.role == :then or then.run_ons.has(:after_then))
    and line.role is some(:decision | :next_decision)
    and then.indent.starts_with(line.indent)
    and not @keywords.ends_with_then(Folded(line.text))
  if is_its_own { then } else { none }
}

// With a "then" on its own line, the steps are below that, but the test is still in `line`.
fn Parser.yes_branch(edit self, line: Line, then: Line?, depth: Int) -> List<Statement> {
  claim if succeeds { is_whole(result) }

  opener = then else return @body(line, depth)
  yes = @body(opener, depth)
  if yes.is_empty() { @expect_no_run_on(line, :over_no_steps) }
  yes
}

// An else may be level with its "then", or with its own if or else if. An else if that was level
// with an indented "then" has moved the chain in, so an else may also go back to the `first` if.
// This returns whichever of the three the next line has.
fn Parser.else_indent(self, line: Line, then: Line?, first: Str) -> Text {
  if then is some(own) and @is_at(own.indent) { return own.indent }
  if @is_at(first) { first } else { line.indent }
}

// Takes an if's else. A line in its place that has a step beside the keyword is refused.
fn Parser.eat_else(edit self, indent: Str) -> Line? {
  if @eat(indent, :otherwise) is some(otherwise) { return otherwise }
  @expect_no_run_on(try @peek(indent), :after_branch)
  none
}

// A line that's level with an indented "then" would be in neither branch.
fn Parser.expect_end_of_decision(self, line: Line, then: Line?) {
  if then is some(own) and own.indent != line.indent and @peek(own.indent) is some(extra) {
    fail out_of_place(
      extra,
      "only an else can be level with an indented then; indent the steps below it",
    )
  }
}

// A switch, its cases, and any else. With no level case after it and nothing indented below it, a
// line such as "switch on the light" is a plain step.
fn Parser.selection(edit self, line: Line, depth: Int) -> Statement {
  claim if succeeds { is_whole_statement(result) }

  arms = @arms_of(line) else return @step(line)
  first = @first_case(arms)
  var branches: List<Branch> = [Branch { label: first.words, body: @body(first, depth) }]
  while @eat_case(arms, :after_case) is some(choice) {
    branches.push(Branch { label: choice.words, body: @body(choice, depth) })
  }

  others: List<Statement> = if @eat_others(arms) is some(otherwise) {
    @body(otherwise, depth)
  } else {
    []
  }

  @expect_end_of_selection(arms)
  branches.push(Branch { label: @keywords.labels.other, body: others })
  :decision(Decision { question: :selector(line.words), branches })
}

// Where a switch's cases and its else stand. Level ones share their indentation with the statements
// after the switch. Indented ones have theirs to themselves, so a bare label is a case there, and
// any other line is a mistake.
data Arms { indent: Text, are_level: Bool }

fn Parser.arms_of(self, line: Line) -> Arms? {
  if @peek(line.indent)?.role == :choice { return Arms { indent: line.indent, are_level: true } }
  Arms { indent: try @indent_below(line), are_level: false }
}

// An else can't come first, so one with its step is told that a case is missing.
fn Parser.first_case(edit self, arms: Arms) -> Line {
  if @eat_case(arms, :first_case) is some(choice) { return choice }
  @expect_no_run_on(@lines[@next], :statement)
  fail out_of_place(@lines[@next], "a switch begins with a case")
}

fn Parser.eat_case(edit self, arms: Arms, place: run_on.Place) -> Line? {
  choice = try @peek_arm(arms)
  if choice.role != :choice { return none }
  @expect_no_run_on(choice, place)
  @next += 1
  choice
}

// Takes the switch's else, once all its cases have been taken.
fn Parser.eat_others(edit self, arms: Arms) -> Line? {
  if @peek_arm(arms) is some(otherwise) {
    @next += 1
    return otherwise
  }

  @expect_no_run_on(
    try @peek(arms.indent),
    if arms.are_level { :after_branch } else { :after_case },
  )
  none
}

fn Parser.expect_end_of_selection(self, arms: Arms) {
  if not arms.are_level and @peek(arms.indent) is some(extra) {
    @expect_no_run_on(extra, :after_others)
    fail out_of_place(extra, "a switch holds only cases, and then one else")
  }
}

// Returns the next line, if it's a case or an else of this switch. A case such as
// "case otherwise" is returned as an else.
fn Parser.peek_arm(self, arms: Arms) -> Line? {
  line = try @peek(arms.indent)
  if line.role == :otherwise { return line }
  choice = if line.role == :choice {
    line
  } else if not arms.are_level {
    try @as_case(line)
  } else {
    return none
  }

  if not @keywords.is_other_label(choice.words) { return choice }

  // All its words are that label, so none of them is a step.
  Line { ..choice, role: :otherwise, run_ons: [] }
}

// Reads a line with no keyword, such as "1, 2:", as a case.
fn Parser.as_case(self, line: Line) -> Line? {
  if line.role is not none or line.is_escaped or line.run_ons.has(:after_else) { return none }
  words = Folded(line.text).label() else {
    @expect_no_run_on(line, :instead_of_label)
    return none
  }

  @expect_no_run_on(line, :statement)
  Line { ..line, role: :choice, words }
}

// The test is an "until", or a "while" with no body of its own. Without one, the loop is endless,
// unless a statement follows it, since that may be a test in words that aren't keywords.
fn Parser.repeat(edit self, line: Line, depth: Int) -> Statement {
  claim if succeeds { is_whole_statement(result) }

  body = @body(line, depth)
  if @peek(line.indent) is some(next) {
    if next.role == :until or (next.role == :while_loop and not @has_body(next)) {
      @next += 1
      @expect_no_body(next)
      return repetition(next, :after, body)
    }

    if @continues_block(next) {
      fail misread(
        line.number,
        "this loop has no test; after its steps, write one with the keyword for until, or close it with the keyword for end if it's endless",
      )
    }
  }

  repetition(line, :before, body)
}

// Returns true if a line that's level with a loop, and straight after it, brings another statement.
// A closer or a branch that's out of place there has a message of its own.
fn Parser.continues_block(self, line: Line) -> Bool {
  match line.role {
    some(:end | :next_decision | :otherwise | :choice) => false
    some(:heading) => line.indent != @lines[0].indent
    else => true
  }
}

fn repetition(line: Line, position: chart.TestPosition, take body: List<Statement>) -> Statement {
  :repetition(Repetition { text: without_colon(line.text), position, body })
}
