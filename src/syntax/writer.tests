// The reverse of the parser. It writes a tree out as pseudocode, in the plain way or in any
// textbook form, and ../parse.tests expects to read the same tree back.
import ../chart { Branch, Decision, Repetition, Statement }

// One level of indentation.
pub table Tab | text: Str {
  one_space   | " "
  four_spaces | "    "
  tab         | "\t"
  wide_space  | "\u{3000}"
}

pub type Closer = omitted | bare | named | joined
pub type ThenLine = omitted | level | indented | indented_with_else
pub type CaseLine = indented | level | label

// The textbook forms that one block is written in. The defaults give the plain way.
pub data Style { closer: Closer = :omitted, then: ThenLine = :omitted, cases: CaseLine = :indented }

// Writes a tree as a teacher might, with each block indented by the next of `tabs`, and written in
// one of `styles`.
pub data Writer {
  tabs: List<Tab>,
  has_else_if: Bool,  // a no branch that's just an if is written as an else if
  styles: List<Style> = [Style {}],
  text: Text = "",
  blocks: Int = 0,
  ends_with_opener: Bool = false,  // the last line opens a block, and has nothing below it
}

pub fn Writer.statement(edit self, indent: Str, statement: Statement) {
  match statement {
    :step(text) => @line(indent, text)
    :panel(_) => panic("never written")
    :repetition(Repetition { text, position: :before, body }) => {
      @block(indent, "while {text}", body)
      @close(indent, "while")
    }
    :repetition(Repetition { text, position: :after, body }) => {
      @block(indent, "repeat", body)
      @line(indent, "until {text}")
      @close(indent, "repeat")
    }
    :decision(decision) if decision.question is :condition(_) => {
      @decision(indent, "if", decision)
      @close(indent, "if")
    }
    :decision(Decision { question, branches }) => {
      @line(indent, "switch {question.text()}")
      cases = @style().cases
      inner: Text = if cases == :level { indent } else { @deeper(indent) }
      for branch in branches[..branches.size - 1] {
        label = branch.label else ""
        @block(inner, if cases == :label { "{label}:" } else { "case {label}" }, branch.body)
      }

      @block(inner, "else", branches[branches.size - 1].body)
      @close(indent, "case")
    }
  }
}

// Writes an if or an else if, and all its branches.
fn Writer.decision(edit self, indent: Str, keyword: Str, decision: Decision) {
  then = @style().then
  top = "{keyword} {decision.question.text()}"
  then_indent: Text = if then is :omitted | :level { indent } else { @deeper(indent) }
  if then != :omitted { @line(indent, top) }
  @block(then_indent, if then == :omitted { top } else { "then" }, decision.branches[0].body)

  level: Text = if then == :indented_with_else { then_indent } else { indent }
  match decision.branches[1].body {
    [] => {}
    [:decision(only)] if @has_else_if and only.question is :condition(_) =>
      @decision(level, "else if", only)
    else => @block(level, "else", decision.branches[1].body)
  }
}

// Writes a line, and the statements that are indented below it.
pub fn Writer.block(edit self, indent: Str, opener: Str, body: [Statement]) {
  @line(indent, opener)
  @ends_with_opener = true
  inner = @deeper(indent)
  for statement in body { @statement(inner, statement) }
}

// Writes a closer, if the style has one. `name` is the keyword that a named one repeats.
pub fn Writer.close(edit self, indent: Str, name: Str) {
  match @style().closer {
    :omitted => {}
    :bare => @line(indent, "end")
    :named => @line(indent, "end {name}")
    :joined => @line(indent, "END{name}")
  }
}

pub fn Writer.line(edit self, indent: Str, text: Str) {
  @text.add("{indent}{text}\n")
  @ends_with_opener = false
}

// Returns the indentation for a new block, and moves on to the next tab and style.
pub fn Writer.deeper(edit self, indent: Str) -> Text {
  @blocks += 1
  indent + @tabs[@blocks % @tabs.size].text
}

fn Writer.style(self) -> Style { @styles[@blocks % @styles.size] }

// Returns the tree that the written text should be read as. A loop keeps its keyword, and a
// switch's last case is written as its else.
pub fn as_parsed(body: [Statement]) -> List<Statement> {
  body.map(statement => match statement {
    :step(_) | :panel(_) => statement
    :repetition(Repetition { text, position, body: inner }) => :repetition(Repetition {
      text: if position == :before { "while {text}" } else { "until {text}" },
      position,
      body: as_parsed(inner),
    })
    :decision(Decision { question, branches }) => {
      var parsed =
        branches.map(branch => Branch { label: branch.label, body: as_parsed(branch.body) })
      if question is :selector(_) { parsed[parsed.size - 1].label = "otherwise" }
      :decision(Decision { question, branches: parsed })
    }
  })
}
