import ./keywords { Keywords }
import ./parse
import ./samples { Move, build }

expect [1, 26, 27, 702, 703].map(n => panel_name("Teil", n))
  == ["Teil A", "Teil Z", "Teil AA", "Teil ZZ", "Teil AAA"]

test "a chart's panels follow it, and no two panels have the same name" {
  text = "procedure p\n if a\n  if b\n   if c\n else\n  if d\nif e\n if f"
  found = figures(parse.parse(text, Keywords.of(:en)), Room { page: 20, minimum: 10 }, "Part")
  expect found.map(figure => figure.caption else "-") == [
    "procedure p",
    "Part A (procedure p)",
    "Part B (procedure p)",
    "Part C (procedure p)",
    "-",
    "Part D",
  ]
}

// Reads a figure as a student would, turning to the panel of that name at each reference.
fn read_from(figure: Figure, all: [Figure]) -> List<Text> {
  figure.cells.flat_map(cell => match cell.content {
    :step(words) | :loop_test(words, _) | :question(words, _) | :case_label(words) => [words.text]
    :empty => [""]
    :reference(number) => {
      named = all.filter(other => other.caption == panel_name("Part", number))
      expect named.size == 1
      read_from(named[0], all)
    }
    :caption(_) | :loop_bar(_) | :more_cases(_) => List<Text>()
  })
}

type PageWidth = Int where 10 <= it <= 30

test "following the panels reads the same as a page wide enough for all" (
  moves: List<Move>,
  page: PageWidth,
) {
  set_time_limit(120s)  // The wide page can have hundreds of characters to divide.
  body = build(moves.first_items(25))
  charts = [Chart { title: none, body }]
  narrow = figures(charts, Room { page, minimum: 5 }, "Part")
  wide = figures(charts, Room { page: max(10, samples.narrowest(body, 5)), minimum: 5 }, "Part")
  expect wide.size == 1
  expect read_from(narrow[0], narrow) == read_from(wide[0], wide)
  expect narrow.size
    == 1 + narrow.sum(figure => figure.cells.count(cell => cell.content is :reference(_)))
}
