// Reads indented pseudocode.
import ./chart { Branch, Chart, Decision, Repetition, Statement, is_whole, is_whole_statement }
import ./folded { Folded, without_colon }
import ./keywords { Block, Keywords, Role, block_of }
import ./mistake { Mistake }
import ./run_on { RunOn, run_ons_in }
import ./seen { Seen }
import ./source

// Deeper pseudocode is refused, since it could overflow the stack. An "else if" is one level.
const max_nesting = 1000

data Line {
  index: Size,  // among the lines that say something
  number: Int,  // in the file
  indent: Text,
  role: Role?,  // none for a plain step
  text: Text,
  words: Text,                // the text without its keyword
  named: List<Block> = [],    // what it can close, if it's a named closer
  is_escaped: Bool = false,   // it began with a backslash
  run_ons: List<RunOn> = [],  // each way in which it may have a step beside its keyword
}

type Parser { keywords: read Keywords, lines: List<Line>, next: Size = 0 }

fn classify_all(lines: [source.Line], keywords: Keywords) -> List<Line> {
  List.filled_by(lines.size, index => classify(index, lines[index], keywords))
}

fn classify(index: Size, line: source.Line, keywords: Keywords) -> Line {
  source.Line { number, indent, text } = line
  if text.strip_prefix("\\") is some(rest) and Seen(text).text != "\\" {
    return Line {
      index,
      number,
      indent,
      role: none,
      text: rest.trim(),
      words: "",
      is_escaped: true,
    }
  }

  folded = Folded(text)
  found = keywords.find(folded)
  Line {
    index,
    number,
    indent,
    role: found?.role,
    text,
    words: found?.words else "",
    named: found?.named else [],
    run_ons: run_ons_in(folded, found?.role, keywords),
  }
}

fn misread(line: Int, problem: Str) -> Mistake {
  Mistake { line, message: "{problem} (if this is a plain step, begin it with \\)" }
}

pub fn parse(text: Str, keywords: Keywords) -> List<Chart> {
  claim if succeeds {
    every chart in result { is_whole(chart.body) }
  }

  lines = classify_all(source.lines(text), keywords)
  margin = copy (lines.first() else return []).indent
  var parser = Parser { keywords, lines }, charts = List<Chart>()
  while parser.peek(margin) is not none { charts.push(parser.chart(margin)) }
  if parser.lines.get(parser.next) is some(line) {
    expect_no_named_closer(line)
    fail Mistake {
      line: line.number,
      message: "the indentation matches no line above; check for a mix of tabs and spaces",
    }
  }

  charts
}

fn Parser.is_at(self, indent: Str) -> Bool {
  @lines.get(@next) is some(line) and line.indent == indent
}

// Returns the next line, if it has exactly this indentation.
fn Parser.peek(self, indent: Str) -> Line? {
  line = try @lines.get(@next)
  if line.indent == indent { line } else { none }
}

// Takes the next line, if it has this indentation and this role.
fn Parser.eat(edit self, indent: Str, role: Role) -> Line? {
  line = try @peek(indent)
  if line.role != role { return none }
  @next += 1
  line
}

// Returns the indentation of the line after `line`, if it's further in.
fn Parser.indent_below(self, line: Line) -> Text? {
  below = try @lines.get(line.index + 1)
  if below.indent != line.indent and below.indent.starts_with(line.indent) {
    below.indent
  } else {
    none
  }
}

fn Parser.has_body(self, line: Line) -> Bool { @indent_below(line) is not none }

fn Parser.closes(self, line: Line, opener: Line, block: Block) -> Bool {
  if line.role == :end { return line.named.is_empty() or line.named.has(block) }
  if opener.role != :counted_loop or line.is_escaped { return false }
  line.role == :next
    or (line.role is none and @keywords.is_next_with_name(Folded(line.text), opener.words))
}

// Takes the next line, if it closes the block that began with `opener`.
fn Parser.eat_closer(edit self, opener: Line, block: Block) -> Bool {
  line = @peek(opener.indent) else return false
  if not @closes(line, opener, block) { return false }
  @next += 1
  @expect_no_body(line, "it ends a block")
  true
}

// This is for a line that no block took as its closer.
fn expect_no_named_closer(line: Line) {
  if line.named.is_empty() { return }
  fail misread(
    line.number,
    "this closes nothing; a closer comes straight after its block, level with the first line",
  )
}

// A heading's chart is what's indented below it, or else all that follows up to its closer or the
// next heading. Either way, a "begin" at the margin continues it.
fn Parser.chart(edit self, margin: Str) -> Chart {
  claim if succeeds { is_whole(result.body) }

  heading = @eat(margin, :heading)
  title: Text? = if heading is some(line) { without_colon(line.text) } else { none }
  is_indented = heading is some(line) and @has_body(line)
  var body: List<Statement> = if heading is some(line) { @outermost(line, 0) } else { [] }
  while @peek(margin) is some(line) and line.role != :heading {
    if heading is some(opener) and @eat_closer(opener, :chart) { break }
    if @is_at_begin() {
      if @begin(line, 0, edit body) { break }
    } else if is_indented {
      break
    } else {
      body.push(@statement(line, 0))
    }
  }

  Chart { title, body }
}

// Reads a chart's outermost statements below `opener`, which is a heading or a "begin".
fn Parser.outermost(edit self, opener: Line, begins: Int) -> List<Statement> {
  claim if succeeds { is_whole(result) }

  indent = @indent_below(opener) else return []
  var body = List<Statement>()
  while @peek(indent) is some(line) {
    if @is_at_begin() {
      _ = @begin(line, begins, edit body)
    } else {
      body.push(@statement(line, 0))
    }
  }

  body
}

// With nothing indented below it, a "begin" is a plain step.
fn Parser.is_at_begin(self) -> Bool {
  @lines.get(@next) is some(line) and line.role == :begin and @has_body(line)
}

// Adds the statements below `line`, which is the next line, and returns true if it has a closer.
// `begins` is how many others it's inside.
fn Parser.begin(edit self, line: Line, begins: Int, edit body: List<Statement>) -> Bool {
  claim if succeeds and is_whole(old body) { is_whole(body) }

  @next += 1
  body.append(@outermost(line, deeper(line, begins)))
  @eat_closer(line, :chart)
}

// A "begin" that was meant to hold a branch's or a loop's steps would leave them outside it.
fn Parser.expect_no_begin(self) {
  if not @is_at_begin() { return }
  fail Mistake {
    line: @lines[@next].number,
    message: "lines are indented below this one, but a branch or a loop takes no begin; indent its steps straight below it",
  }
}

// Reads the statements that are indented below `opener`. There may be none.
fn Parser.body(edit self, opener: Line, depth: Int) -> List<Statement> {
  claim if succeeds { is_whole(result) }

  indent = @indent_below(opener) else {
    @expect_no_run_on(opener, :over_no_steps)
    @expect_no_begin()
    return []
  }

  var body = List<Statement>()
  while @peek(indent) is some(line) { body.push(@statement(line, depth)) }
  body
}

// Reads the statement that begins with `line`, which is the next line, and any closer.
fn Parser.statement(edit self, line: Line, depth: Int) -> Statement {
  claim if succeeds { is_whole_statement(result) }

  @expect_no_begin()
  @next += 1
  role = line.role else return @step(line)
  statement = match role {
    :decision => @decision(line, deeper(line, depth), line.indent)
    :selection => @selection(line, deeper(line, depth))
    :while_loop | :counted_loop => repetition(line, :before, @body(line, deeper(line, depth)))
    :repeat => @repeat(line, deeper(line, depth))
    :heading | :end | :begin | :then | :next => @step(line)
    :next_decision | :otherwise => {
      @expect_no_run_on(line, :statement)
      fail misread(line.number, "this branch follows no decision")
    }
    :choice => fail misread(line.number, "this case isn't indented below a switch")
    :until => fail misread(line.number, "this test follows no repeat")
  }

  if statement is not :step(_) and block_of(role) is some(block) { _ = @eat_closer(line, block) }
  statement
}

fn deeper(line: Line, depth: Int) -> Int {
  if depth >= max_nesting {
    fail Mistake { line: line.number, message: "this is nested more than {max_nesting} deep" }
  }

  depth + 1
}

fn Parser.step(self, line: Line) -> Statement {
  expect_no_named_closer(line)
  @expect_no_run_on(line, :statement)
  @expect_no_body(line)
  :step(line.text)
}

fn Parser.expect_no_run_on(self, line: Line, place: run_on.Place) {
  for found in line.run_ons {
    if not run_on.counts(place, found) { continue }

    // "si no llueve" and "case else x" are an if and a case after all, if their branch follows.
    if found == :after_else and @opens_branch(line) { continue }
    fail misread(line.number, found.problem())
  }
}

fn Parser.opens_branch(self, line: Line) -> Bool {
  line.role is not none and (@has_body(line) or @then_after(line) is not none)
}

fn Parser.expect_no_body(
  self,
  line: Line,
  reason: Str = "it starts no decision or loop; check its keyword and the language",
) {
  if not @has_body(line) { return }
  expect_no_named_closer(@lines[@next])
  fail Mistake { line: line.number, message: "lines are indented below this one, but {reason}" }
}

// Returns the line after an if or an else if, if it begins with the "then" that `line` lacks.
fn Parser.then_after(self, line: Line) -> Line? {
  then = try @lines.get(line.index + 1)
  is_its_own = (then.role == :then or then.run_ons.has(:after_then))
    and line.role is some(:decision | :next_decision)
    and then.indent.starts_with(line.indent)
    and not @keywords.ends_with_then(Folded(line.text))
  if is_its_own { then } else { none }
}

// `line` is the if or the else if that was just taken. `first` is the indentation of the if.
fn Parser.decision(edit self, line: Line, depth: Int, first: Str) -> Statement {
  claim if succeeds { is_whole_statement(result) }

  @expect_no_run_on(line, :statement)
  then = @then_after(line)
  if then is some(own) {
    @expect_no_run_on(own, :after_if)
    @next += 1
  }

  opener = then else line
  yes = @body(opener, depth)
  if then is not none and yes.is_empty() { @expect_no_run_on(line, :over_no_steps) }

  level = if @is_at(opener.indent) {
    opener.indent[..]
  } else if @is_at(first) {
    first
  } else {
    line.indent[..]
  }

  no: List<Statement> = if @eat(level, :next_decision) is some(next) {
    [@decision(next, deeper(next, depth), first)]
  } else if @eat(level, :otherwise) is some(otherwise) {
    @body(otherwise, depth)
  } else {
    if @peek(level) is some(next) { @expect_no_run_on(next, :after_branch) }
    []
  }

  if opener.indent != line.indent and @peek(opener.indent) is some(extra) {
    expect_no_named_closer(extra)
    fail Mistake {
      line: extra.number,
      message: "only an else can be level with an indented then; indent the steps below it",
    }
  }

  branches: List<Branch> = [Branch { body: yes }, Branch { body: no }]
  :decision(Decision { question: :condition(line.words), branches })
}

// Returns the next line, if it's a case or an else with this indentation. A case such as
// "case otherwise" is returned as an else.
fn Parser.peek_arm(self, indent: Str, allows_labels: Bool) -> Line? {
  line = try @peek(indent)
  if line.role == :otherwise { return line }
  choice = if line.role == :choice {
    line
  } else if allows_labels {
    try @as_case(line)
  } else {
    return none
  }

  if not @keywords.is_other_label(choice.words) { return choice }

  // All its words are that label, so none of them is a step.
  Line { ..choice, role: :otherwise, run_ons: [] }
}

// Reads a line with no keyword, such as "1, 2:", as a case.
fn Parser.as_case(self, line: Line) -> Line? {
  if line.role is not none or line.is_escaped or line.run_ons.has(:after_else) { return none }
  words = Folded(line.text).label() else {
    @expect_no_run_on(line, :instead_of_label)
    return none
  }

  @expect_no_run_on(line, :statement)
  Line { ..line, role: :choice, words }
}

// With no level case after it and nothing indented below it, a line such as "switch on the light"
// is a plain step.
fn Parser.selection(edit self, line: Line, depth: Int) -> Statement {
  claim if succeeds { is_whole_statement(result) }

  is_level = @peek(line.indent)?.role == :choice
  indent: Text = if is_level { line.indent } else { @indent_below(line) else return @step(line) }

  var branches = List<Branch>()
  while @peek_arm(indent, allows_labels: not is_level) is some(choice) and choice.role == :choice {
    @expect_no_run_on(choice, if branches.is_empty() { :first_case } else { :after_case })
    @next += 1
    branches.push(Branch { label: choice.words, body: @body(choice, depth) })
  }

  if branches.is_empty() {
    expect_no_named_closer(@lines[@next])
    @expect_no_run_on(@lines[@next], :statement)
    fail Mistake { line: @lines[@next].number, message: "a switch begins with a case" }
  }

  others: List<Statement> = if @peek_arm(indent, allows_labels: not is_level) is some(otherwise) {
    @next += 1
    @body(otherwise, depth)
  } else {
    if @peek(indent) is some(next) {
      @expect_no_run_on(next, if is_level { :after_branch } else { :after_case })
    }

    []
  }

  branches.push(Branch { label: @keywords.labels.other, body: others })
  if not is_level and @peek(indent) is some(extra) {
    expect_no_named_closer(extra)
    @expect_no_run_on(extra, :after_others)
    fail Mistake { line: extra.number, message: "a switch holds only cases, and then one else" }
  }

  :decision(Decision { question: :selector(line.words), branches })
}

// The test is an "until", or a "while" with no body of its own. Without one, the loop is endless,
// unless a statement follows it, since that may be a test in words that aren't keywords.
fn Parser.repeat(edit self, line: Line, depth: Int) -> Statement {
  claim if succeeds { is_whole_statement(result) }

  body = @body(line, depth)
  if @peek(line.indent) is some(next) {
    if next.role == :until or (next.role == :while_loop and not @has_body(next)) {
      @next += 1
      @expect_no_body(next)
      return repetition(next, :after, body)
    }

    if @continues_block(next) {
      fail misread(
        line.number,
        "this loop has no test; after its steps, write one with the keyword for until, or close it with the keyword for end if it's endless",
      )
    }
  }

  repetition(line, :before, body)
}

// Returns true if a line that's level with a loop, and straight after it, brings another statement.
// A closer or a branch that's out of place there has a message of its own.
fn Parser.continues_block(self, line: Line) -> Bool {
  match line.role {
    some(:end | :next_decision | :otherwise | :choice) => false
    some(:heading) => line.indent != @lines[0].indent
    else => true
  }
}

fn repetition(line: Line, position: chart.TestPosition, take body: List<Statement>) -> Statement {
  :repetition(Repetition { text: without_colon(line.text), position, body })
}
