import ./samples { Move, body_of, build, narrowest }

// Writes a body on one line, with a panel as its number and then its contents in angle brackets.
fn outline(body: [Statement]) -> Text {
  body
    .map(statement => match statement {
      :step(text) => text
      :repetition(inner) => "{inner.text}({outline(inner.body)})"
      :decision(inner) =>
        "{inner.question.text()}[{inner.branches.map(branch => outline(branch.body)).join("|")}]"
      :panel(panel) => "{panel.number}<{outline(panel.body)}>"
    })
    .join(";")
}

fn fitted(text: Str, page: Int) -> Text {
  var count = 0
  outline(fit(body_of(text), Room { page, minimum: 10 }, edit count))
}

test "a part that fits exactly stays, and moves when it's one character short" {
  nested = "if p\n  a\n  if q\n    b\n  c"
  expect fitted(nested, 30) == "p[a;q[b|];c|]"
  expect fitted(nested, 29) == "p[a;1<q[b|]>;c|]"
  looped = "if p\n  while q\n    a"
  expect fitted(looped, 22) == "p[while q(a)|]"
  expect fitted(looped, 21) == "p[1<while q(a)>|]"
}

test "a deep branch doesn't push out a shallow neighbor" {
  expect fitted("if p\n if q\n  if r\n   if s\nelse\n if t", 40) == "p[q[1<r[s[|]|]>|]|t[|]]"
}

test "when there's room for only one of two branches, the left one has it" {
  expect fitted("if p\n if q\nelse\n if r", 30) == "p[q[|]|1<r[|]>]"
  expect fitted("if p\n if q\n  if r\nelse\n if s\n  if t", 30) == "p[q[1<r[|]>|]|2<s[t[|]|]>]"
}

test "a switch that's wider than the page goes on in a panel" {
  cases = "switch n\n case 1\n  a\n case 2\n  b\n case 3\n  c\n else\n  d"
  expect fitted(cases, 40) == "n[a|b|c|d]"
  expect fitted(cases, 39) == "n[a|b|1<…[c|d]>]"
  expect fitted("while w\n " + cases.replace("\n", "\n "), 40) == "while w(1<n[a|b|c|d]>)"
}

// The width that a body would need with one panel put back. Only the panel's outermost statement
// comes back, and all that's inside it counts as one step, which is the least that could be asked.
fn width_with(number: Int, body: [Statement], minimum: Int) -> Int {
  body
      .map(statement => match statement {
        :step(_) => minimum
        :repetition(inner) => 2 + width_with(number, inner.body, minimum)
        :decision(inner) => inner.branches.sum(branch => width_with(number, branch.body, minimum))
        :panel(panel) if panel.number != number => minimum
        :panel(panel) => match panel.body {
          [:repetition(_)] => 2 + minimum
          [:decision(inner)] => inner.branches.size * minimum
          else => panic("only a loop or a decision moves")
        }
      })
      .max()
    else minimum
}

type PageWidth = Int where 10 <= it <= 45

test "what stays fits the page, and no part that moved would have" (
  moves: List<Move>,
  page: PageWidth,
) {
  var count = 0
  body = fit(build(moves), Room { page, minimum: 5 }, edit count)
  expect narrowest(body, 5) <= page
  for number in 1..=count { expect width_with(number, body, 5) > page }
}

test "a wide switch keeps as many columns as the page has room for" (page: PageWidth) {
  var count = 0
  body = fit(body_of("switch n\n" + " case 1\n".repeat(10)), Room { page, minimum: 5 }, edit count)
  expect body is [:decision(kept)] and kept.branches.size == page / 5
}
