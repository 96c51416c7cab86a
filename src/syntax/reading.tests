// Reads pseudocode into one line of text, which the parser's tests can compare.
import ../keywords { Keywords, Language }
import ../parse { parse }
import ../samples { outline }

// Writes each chart on one line, as `samples.outline` does, after its title in angle brackets.
pub fn read_with(text: Str, keywords: Keywords) -> Text {
  parse(text, keywords)
    .map(chart => (chart.title.map(title => "<{title}>") else "") + outline(chart.body))
    .join(" & ")
}

pub fn read_as(text: Str, language: Language = :en) -> Text {
  read_with(text, Keywords.of(language))
}

// The line that a text is refused at and the message, or else its tree.
pub fn outcome(text: Str, keywords: Keywords = Keywords.of(:en)) -> Text {
  read_with(text, keywords) catch e { "line {e.line}: {e.message}" }
}

// The line that a text is refused at, or else its tree.
pub fn line_or_tree(text: Str, keywords: Keywords = Keywords.of(:en)) -> Text {
  read_with(text, keywords) catch e { "line {e.line}" }
}

// The outcome of a step on its keyword's line.
pub fn refused(line: Int, owner: Str = "branch") -> Text {
  "line {line}: a {owner}'s steps go on their own lines, indented below it (if this is a plain step, begin it with \\)"
}

pub fn closes_nothing(line: Int) -> Text {
  "line {line}: this closes nothing; a closer comes straight after its block, level with the first line (if this is a plain step, begin it with \\)"
}

pub fn no_test(line: Int) -> Text {
  "line {line}: this loop has no test; after its steps, write one with the keyword for until, or close it with the keyword for end if it's endless (if this is a plain step, begin it with \\)"
}
