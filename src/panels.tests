import ./samples { Move, body_of, build, narrowest, outline }

fn fitted(text: Str, page: Int, minimum: Minimum = Minimum { width: 10 }) -> Text {
  var count = 0
  outline(fit(body_of(text), Room { page, minimum }, edit count))
}

test "a part that fits exactly stays, and moves when it's one character short" {
  nested = "if p\n  a\n  if q\n    b\n  c"
  expect fitted(nested, 30) == "p?[a;q?[b|];c|]"
  expect fitted(nested, 29) == "p?[a;1<q?[b|]>;c|]"
  looped = "if p\n  while q\n    a"
  expect fitted(looped, 22) == "p?[while q(a)|]"
  expect fitted(looped, 21) == "p?[1<while q(a)>|]"
}

test "a deep branch doesn't push out a shallow neighbor" {
  expect fitted("if p\n if q\n  if r\n   if s\nelse\n if t", 40) == "p?[q?[1<r?[s?[|]|]>|]|t?[|]]"
}

test "when there's room for only one of two branches, the left one has it" {
  expect fitted("if p\n if q\nelse\n if r", 30) == "p?[q?[|]|1<r?[|]>]"
  expect fitted("if p\n if q\n  if r\nelse\n if s\n  if t", 30) == "p?[q?[1<r?[|]>|]|2<s?[t?[|]|]>]"
}

test "a switch that's wider than the page goes on in a panel" {
  cases = "switch n\n case 1\n  a\n case 2\n  b\n case 3\n  c\n else\n  d"
  expect fitted(cases, 40) == "n![1:a|2:b|3:c|otherwise:d]"
  expect fitted(cases, 39) == "n![1:a|2:b|1<…![3:c|otherwise:d]>]"
  expect fitted("while w\n " + cases.replace("\n", "\n "), 40)
    == "while w(1<n![1:a|2:b|3:c|otherwise:d]>)"
}

const narrowing = Minimum { width: 12, narrows_empty: true }

test "a part stays if it fits beside narrow empty columns" {
  nested = "if o\nelse if p\n  a\n  if q\n    b\n  c"
  expect fitted(nested, 27, narrowing) == "o?[|p?[a;q?[b|];c|]]"
  expect fitted(nested, 26, narrowing) == "o?[|p?[a;1<q?[b|]>;c|]]"
}

test "an empty loop, and a column that holds only empty branches, still need the minimum" {
  looped = "if p\n a\nelse\n while q"
  expect fitted(looped, 26, narrowing) == "p?[a|while q()]"
  expect fitted(looped, 25, narrowing) == "p?[a|1<while q()>]"
  expect fitted(looped + "\n  if r", 26, narrowing) == "p?[a|while q(r?[|])]"
  expect fitted(looped + "\n  if r", 25, narrowing) == "p?[a|1<while q(r?[|])>]"
}

test "a switch keeps more cases if they're narrow, and the minimum for its reference" {
  cases = "switch n\n case 1\n case 2\n  a\n case 3\n case 4\n case 5\n case 6"
  expect fitted(cases, 42, narrowing) == "n![1:|2:a|3:|4:|5:|6:|otherwise:]"
  expect fitted(cases, 39, narrowing) == "n![1:|2:a|3:|4:|1<…![5:|6:|otherwise:]>]"
  expect fitted(cases, 38, narrowing) == "n![1:|2:a|3:|1<…![4:|5:|6:|otherwise:]>]"
  expect fitted(cases, 28, narrowing) == "n![1:|1<…![2:a|3:|4:|5:|6:|otherwise:]>]"
}

fn column(branch: Branch, usual: Int, minimum: Minimum) -> Int {
  if minimum.narrows_empty and branch.body.is_empty() { 5 } else { usual }
}

// The width that a body would need with one panel put back. Only the panel's outermost statement
// comes back, and all that's inside it counts as one step, which is the least that could be asked.
fn width_with(number: Int, body: [Statement], minimum: Minimum) -> Int {
  body
      .map(statement => match statement {
        :step(_) => minimum.width
        :repetition(inner) => 2 + width_with(number, inner.body, minimum)
        :decision(inner) => max(
          minimum.width,
          inner.branches.sum(
            branch => column(branch, width_with(number, branch.body, minimum), minimum)
          ),
        )
        :panel(panel) if panel.number != number => minimum.width
        :panel(panel) => match panel.body {
          [:repetition(_)] => 2 + minimum.width
          [:decision(inner)] => inner.branches.sum(branch => column(branch, minimum.width, minimum))
          else => panic("only a loop or a decision moves")
        }
      })
      .max()
    else minimum.width
}

type PageWidth = Int where 10 <= it <= 45

test "what stays fits the page, and no part that moved would have" (
  moves: List<Move>,
  page: PageWidth,
) {
  var count = 0
  room =
    each(Room { page, minimum: Minimum { width: 5 } }, Room { page: page + 14, minimum: narrowing })
  body = fit(build(moves), room, edit count)
  expect narrowest(body, room.minimum) <= room.page
  for number in 1..=count { expect width_with(number, body, room.minimum) > room.page }
}

test "a wide switch keeps as many columns as the page has room for" (page: PageWidth) {
  var count = 0
  body = fit(
    body_of("switch n\n" + " case 1\n".repeat(10)),
    Room { page, minimum: Minimum { width: 5 } },
    edit count,
  )
  expect body is [:decision(kept)] and kept.branches.size == page / 5
}
