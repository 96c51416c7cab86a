import ./chart { Chart }
import ./metrics { Minimum }
import ./panels { Room }
import ./samples { Move, body_of, build }

// Lists each slice as "page@top first..end".
fn sliced(texts: [Text], rows: Int) -> List<Text> {
  charts = texts.map(text => Chart { title: none, body: body_of(text) })
  paginate(figures.figures(charts, Room { page: 22, minimum: Minimum { width: 10 } }, "Part"), rows)
    .map(slice => "{slice.page}@{slice.top} {slice.first}..{slice.end}")
}

fn steps(count: Int) -> Text { "a\n".repeat(count) }

test "figures share a page if they fit on it whole" {
  expect sliced([steps(5), steps(6)], 12) == ["0@0 0..5", "0@6 0..6"]
  expect sliced([steps(5), steps(7)], 12) == ["0@0 0..5", "1@0 0..7"]
}

test "a figure that's taller than a page goes on over several" {
  expect sliced([steps(25)], 12) == ["0@0 0..12", "1@0 12..24", "2@0 24..25"]
  expect sliced([steps(5), steps(13)], 12) == ["0@0 0..5", "0@6 0..6", "1@0 6..13"]
  expect sliced([steps(9), steps(13)], 12) == ["0@0 0..9", "1@0 0..12", "2@0 12..13"]
}

test "a cut goes between statements if that wastes little room" {
  expect sliced([steps(9) + "if x\n  a\n  b"], 12) == ["0@0 0..9", "1@0 9..13"]
  expect sliced([steps(11) + "a step that takes two lines"], 12) == ["0@0 0..11", "1@0 11..13"]
}

test "inside a loop, a cut doesn't part a question or a test from its body" {
  loop_of = "while x\n" + "  a\n".repeat(9)
  expect sliced([loop_of + "  if y\n    b"], 12) == ["0@0 0..10", "1@0 10..13"]
  expect sliced(["repeat\n" + "  a\n".repeat(12) + "until x"], 12) == ["0@0 0..11", "1@0 11..13"]
}

type Rows = Int where 1 <= it <= 20

test "only a figure that's taller than a page is cut" (moves: List<Move>, rows: Rows) {
  charts = [Chart { title: "title", body: build(moves.first_items(30)) }]
  drawn = figures.figures(charts, Room { page: 20, minimum: Minimum { width: 6 } }, "Part")
  slices = paginate(drawn, rows)
  for index, figure in drawn {
    expect (slices.count(slice => slice.figure == index) > 1) == (figure.height > rows)
  }
}
