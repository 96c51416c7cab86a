import ./chart { Chart, Statement }
import ./metrics { Minimum }
import ./panels { Room }
import ./samples { Move, body_of, build, each_room }

const long_labels = Labels { yes: "verdadero", no: "いいえ", other: "other", part: "Abschnitt" }

fn figures_of(body: [Statement], room: Room) -> List<Figure> {
  figures.figures([Chart { title: "a title", body }], room, long_labels.part)
}

fn drawn(text: Str, page: Int) -> List<Mark> {
  all = figures_of(body_of(text), Room { page, minimum: Minimum { width: 5 } })
  draw(all[0], pages.paginate(all, 99)[0], long_labels)
}

fn labels_in(marks: [Mark]) -> List<Label> {
  marks.filter_map(mark => if mark is :label(label) { label } else { none })
}

test "a short question has the classic triangle, with yes on the left" {
  marks = drawn("if x\n  a", 40)
  expect marks.has(line(0.0, 1.0, 20.0, 3.0)) and marks.has(line(40.0, 1.0, 20.0, 3.0))
  across = labels_in(marks).sorted_by(label => (label.baseline, label.left))
  expect across.map(label => label.text) == ["a title", "x", "verdadero", "いいえ", "a"]
  expect marks.has(:empty_sign(Point { x: 30.0, y: 3.5 }))
}

test "a loop's bar and its test are one shape" {
  expect not drawn("while x\n  a", 40).has(line(0.0, 2.0, 2.0, 2.0))
  foot_tested = drawn("repeat\n  a\nuntil x", 40)
  expect foot_tested.has(line(0.0, 1.0, 2.0, 1.0)) and foot_tested.has(line(2.0, 2.0, 40.0, 2.0))
}

test "a Hebrew step keeps to the right, on all its lines" {
  lines = labels_in(drawn("1 שלום total", 10)).filter(label => label.is_right_to_left)
  expect lines.map(label => label.left + label.width()) == [9.5, 9.5]
}

test "a character that's wider than its box is shrunk to fit" {
  // The five consonants are one character to a reader, so they're never parted.
  labels = labels_in(drawn("if x\n  र्त्स्न्य", 10)).filter(label => label.text == "र्त्स्न्य")
  expect labels.map(label => (label.left, label.width())) == [(0.5, 4.0)]
}

// The corners of a label's ink, less a hair for rounding.
fn corners(label: Label) -> (Point, Point) {
  (
    Point { x: label.left + 0.001, y: label.baseline - ascent * label.scale + 0.001 },
    Point {
      x: label.left + label.width() - 0.001,
      y: label.baseline + descent * label.scale - 0.001,
    },
  )
}

fn crosses(a: Point, b: Point, label: Label) -> Bool {
  (low, high) = corners(label)
  if max(a.x, b.x) < low.x or min(a.x, b.x) > high.x { return false }
  if max(a.y, b.y) < low.y or min(a.y, b.y) > high.y { return false }
  sides = [(low.x, low.y), (low.x, high.y), (high.x, low.y), (high.x, high.y)].map(
    ((x, y)) => (b.x - a.x) * (y - a.y) > (b.y - a.y) * (x - a.x)
  )
  sides.has(true) and sides.has(false)
}

type PageWidth = Int where 10 <= it <= 50
type Rows = Int where 1 <= it <= 20

test "all text is on the page, and no line runs through it" (
  moves: List<Move>,
  page: PageWidth,
  rows: Rows,
) {
  all = figures_of(build(moves.first_items(15)), each_room(page))
  for slice in pages.paginate(all, rows) {
    marks = draw(all[slice.figure], slice, long_labels)
    for label in labels_in(marks) {
      (low, high) = corners(label)
      expect label.scale > 0.0
        and low.x > 0.0
        and high.x < F64(page)
        and low.y > 0.0
        and high.y < F64(rows)
      expect not marks.any(mark => mark is :line(a, b) | :dashes(a, b) and crosses(a, b, label))
    }
  }
}

fn texts(figure: Figure, rows: Int) -> List<Text> {
  pages.paginate([figure], rows)
    .flat_map(slice => labels_in(draw(figure, slice, long_labels)))
    .map(label => label.text)
    .sorted()
}

test "every line of text is drawn once, wherever the pages end" (
  moves: List<Move>,
  page: PageWidth,
  rows: Rows,
) {
  figure = figures_of(build(moves.first_items(15)), each_room(page))[0]
  expected = figure.cells.flat_map(cell => match cell.content {
    :question(words, fan) if fan.has_answers => words.lines + [long_labels.yes, long_labels.no]
    :caption(words)
      | :step(words)
      | :loop_test(words, _)
      | :question(words, _)
      | :case_label(words) => words.lines
    :more_cases(_) => ["…"]
    :reference(number) => [panel_name("Abschnitt", number)]
    :empty_body | :empty_branch | :loop_bar(_) => List<Text>()
  })

  expect texts(figure, rows) == expected.sorted()
}

test "a panel's Hebrew name reads from the right in its reference" {
  all = figures_of(body_of("if x\n  if y"), each_room(10))
  marks = draw(all[0], pages.paginate(all, 99)[0], Labels { ..long_labels, part: "חלק" })
  expect labels_in(marks).first_where(label => label.text == "חלק A")?.is_right_to_left == true
}
