// A model of the parser. It places a line by looking only at the indentation of the lines around
// it, and builds no tree. ../parse.tests compares its places with those in the parser's tree.
import ../chart { Decision, Repetition, Statement }

// Each # is replaced by a number that marks the line.
pub table Form | text: Str {
  step         | "step #"
  decision     | "if #"
  else_if      | "else if #"
  other        | "else"
  switch       | "switch #"
  choice       | "case #"
  while_do     | "while #"
  repeat       | "repeat"
  until        | "until #"
  heading      | "procedure #"
  for_each     | "for #"
  label        | "#:"
  begin        | "begin"
  then         | "then"
  next         | "next"
  end          | "end"
  end_if       | "end if"
  end_case     | "end case"
  end_loop     | "end while"
  end_chart    | "end procedure"
}

pub type Indent = Int where 0 <= it <= 3

// A program, as each line's indentation and form. A line is known by its position here.
pub data Listing { lines: List<(Indent, Form)> }

// The pseudocode that the parser is given.
pub fn Listing.text(self) -> Text {
  List
    .filled_by(@lines.size, at => " ".repeat(@indent(at)) + @form(at).text.replace("#", "{at}"))
    .join("\n")
}

// Lists each line that's drawn with its place, such as "2 in /yes 0/1" for line 2, in the loop of
// line 1, in the yes branch of line 0.
pub fn Listing.places(self) -> List<Text> {
  List
    .filled_by(@lines.size, at => at)
    .filter(at => @is_drawn(at))
    .map(at => "{last_word(@form(at).text.replace("#", "{at}"))} in {@place(at)}")
}

fn Listing.is_drawn(self, at: Int) -> Bool {
  match @form(at) {
    :other => false
    :repeat => @foot(at) is none
    else => not (@is_closer(at) or @is_begin(at) or @is_own_then(at))
  }
}

// The branches and loops that a line is in, from the outside in.
fn Listing.place(self, at: Int) -> Text {
  if @form(at) == :else_if { return "{@place(@previous(at))}/no {@previous(at)}" }
  if @form(at) == :choice and @before(at) is some(above) {
    return if @form(above) == :switch { "{@place(above)}/{above}" } else { @place(above) }
  }

  parent = @parent(at) else return @heading(at).map(heading => "{heading}") else ""
  match @form(parent) {
    :heading | :begin => @place(parent)
    :decision | :else_if => "{@place(parent)}/yes {parent}"
    :then => "{@place(parent - 1)}/yes {parent - 1}"
    :other if @form(@previous(parent)) is :choice | :label =>
      "{@place(@previous(parent))}/otherwise"
    :other => "{@place(@previous(parent))}/no {@previous(parent)}"
    :switch | :choice | :label | :while_do | :for_each => "{@place(parent)}/{parent}"
    :repeat => "{@place(parent)}/{if @foot(parent) is some(foot) { "{foot}" } else { "repeat" }}"
    :step | :until | :next | :end | :end_if | :end_case | :end_loop | :end_chart =>
      "below a line that opens nothing"
  }
}

// ---- What a line is

// A then that completes the if or the else if above it.
fn Listing.is_own_then(self, at: Int) -> Bool {
  @form(at) == :then
    and at > 0
    and @form(at - 1) is :decision | :else_if
    and @indent(at) >= @indent(at - 1)
}

// With nothing below it, a begin is a step.
fn Listing.is_begin(self, at: Int) -> Bool { @form(at) == :begin and @has_body(at) }

// A named closer that closes nothing is refused, but an end or a next is then a step.
fn Listing.is_closer(self, at: Int) -> Bool {
  match @form(at) {
    :end_if | :end_case | :end_loop | :end_chart => true
    :next => @before(at) is some(above) and @form(above) == :for_each
    :end => @follows_block(at)
      or (@before(at) is some(above) and @is_begin(above))
      or (@parent(at) is none and @heading(at) is not none)
    else => false
  }
}

// Returns true if a decision, a switch or a loop ends straight before this line, level with it.
fn Listing.follows_block(self, at: Int) -> Bool {
  above = @before(at) else return false
  @form(above) is :decision | :else_if | :other | :choice | :while_do | :for_each | :repeat | :until
    or (@form(above) == :switch and @has_body(above))
}

// A repeat with no test and no closer, which isn't last in its block or its chart.
pub fn Listing.lacks_test(self, at: Int) -> Bool {
  if @form(at) != :repeat or @foot(at) is not none { return false }
  next = @after(at) else return false
  not @is_closer(next) and not (@form(next) == :heading and @parent(next) is none)
}

// The line that a repeat is tested by.
fn Listing.foot(self, at: Int) -> Int? {
  next = try @after(at)
  is_test = @form(next) == :until or (@form(next) == :while_do and not @has_body(next))
  if is_test { next } else { none }
}

// The heading of the chart that's open at a line that's at the margin.
fn Listing.heading(self, at: Int) -> Int? {
  heading = try @lines[..=at].find_last_where(line => line == (@indent(at), Form.heading))
  for line in heading + 1..=at {
    if @indent(line) != @indent(at) { continue }
    ends_it = @form(line) == :end_chart or (@form(line) == :end and not @follows_block(line))
    if ends_it and line < at { return none }
    if @has_body(heading) and not ends_it and not @is_begin(line) { return none }
  }

  heading
}

// ---- A line's neighbors

fn Listing.indent(self, at: Int) -> Int { @lines[at].0 }
fn Listing.form(self, at: Int) -> Form { @lines[at].1 }

fn Listing.has_body(self, at: Int) -> Bool {
  at + 1 < @lines.size and @indent(at + 1) > @indent(at)
}

// The line that this one is indented below.
fn Listing.parent(self, at: Int) -> Int? {
  @lines[..at].find_last_where(line => line.0 < @indent(at))
}

// A line that's level with an indented then counts as level with its if.
fn Listing.level(self, at: Int) -> Int {
  if @parent(at) is some(parent)
      and @is_own_then(parent + 1)
      and @indent(parent + 1) == @indent(at) {
    return @level(parent)
  }

  @indent(at)
}

// The line before this one in its block, apart from a then.
fn Listing.before(self, at: Int) -> Int? {
  for above in reverse 0..at {
    if @is_own_then(above) or @level(above) > @level(at) { continue }
    return if @level(above) == @level(at) { above } else { none }
  }

  none
}

// The same, for a line that has to have one.
fn Listing.previous(self, at: Int) -> Int { @before(at) else panic("an else follows something") }

// The line after this one and all that's indented below it, if they're level.
fn Listing.after(self, at: Int) -> Int? {
  next = at + 1 + try @lines[at + 1..].find_where(line => line.0 <= @indent(at))
  if @indent(next) == @indent(at) { next } else { none }
}

// ---- The parser's side

// Lists the lines of a tree in the same form as `Listing.places`.
pub fn places_in(body: [Statement], place: Str) -> List<Text> {
  body.flat_map(statement => match statement {
    :step(text) => ["{last_word(text)} in {place}"]
    :panel(_) => panic("never parsed")
    :repetition(Repetition { text, position, body: inner }) => {
      own: List<Text> = ["{last_word(text)} in {place}"]
      inside = places_in(inner, "{place}/{last_word(text)}")
      if position == :before { own + inside } else { inside + own }
    }
    :decision(Decision { question, branches }) => {
      name = question.text()
      var found: List<Text> = ["{name} in {place}"]
      for at, branch in branches {
        if branch.label is some(label) {
          if label != "otherwise" { found.push("{label} in {place}/{name}") }
          found.append(places_in(branch.body, "{place}/{name}/{label}"))
        } else {
          found.append(places_in(branch.body, "{place}/{["yes", "no"][at]} {name}"))
        }
      }

      found
    }
  })
}

pub fn last_word(text: Str) -> Str { (text.words().last() else "").trim_suffix(":") }
