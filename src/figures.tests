import ./chart { Branch, Decision, Question, Repetition }
import ./keywords { Keywords }
import ./metrics { Minimum }
import ./parse
import ./samples { Move, build, each_room, outline }

expect [1, 26, 27, 702, 703].map(n => panel_name("Teil", n))
  == ["Teil A", "Teil Z", "Teil AA", "Teil ZZ", "Teil AAA"]

test "a chart's panels follow it, and no two panels have the same name" {
  text = "procedure p\n if a\n  if b\n   if c\n else\n  if d\nif e\n if f"
  found = figures(
    parse.parse(text, Keywords.of(:en)),
    Room { page: 20, minimum: Minimum { width: 10 } },
    "Part",
  )
  expect found.map(figure => figure.caption else "-") == [
    "procedure p",
    "Part A (procedure p)",
    "Part B (procedure p)",
    "Part C (procedure p)",
    "-",
    "Part D",
  ]
}

// Reads a figure as a student would, turning to the panel of that name at each reference.
fn read_from(figure: Figure, all: [Figure]) -> List<Text> {
  figure.cells.flat_map(cell => match cell.content {
    :step(words) | :loop_test(words, _) | :question(words, _) | :case_label(words) => [words.text]
    :empty_body | :empty_branch => [""]
    :reference(number) => {
      named = all.filter(other => other.caption == panel_name("Part", number))
      expect named.size == 1
      read_from(named[0], all)
    }
    :caption(_) | :loop_bar(_) | :more_cases(_) => List<Text>()
  })
}

type PageWidth = Int where 10 <= it <= 30

test "following the panels reads the same as a page wide enough for all" (
  moves: List<Move>,
  page: PageWidth,
) {
  set_time_limit(120s)  // The wide page can have hundreds of characters to divide.
  body = build(moves.first_items(25))
  charts = [Chart { title: none, body }]
  room = each_room(page)
  narrow = figures(charts, room, "Part")
  wide = figures(
    charts,
    Room {
      page: max(2 * room.minimum.width, samples.narrowest(body, room.minimum)),
      minimum: room.minimum,
    },
    "Part",
  )
  expect wide.size == 1
  expect read_from(narrow[0], narrow) == read_from(wide[0], wide)
  expect narrow.size
    == 1 + narrow.sum(figure => figure.cells.count(cell => cell.content is :reference(_)))
}

// Reads the nesting back from where the boxes are, without their order or the spec of a shape.
data Reader { figure: read Figure, all: [Figure] }

fn Reader.box_at(self, x: Int, y: Int) -> Cell {
  @figure.cells.first_where(cell => cell.area.x == x and cell.area.y == y)
    else panic("a box begins here")
}

fn foot(cell: Cell) -> Int { cell.area.y + cell.area.height }

// Returns the right edge of the statement that begins at a corner.
fn Reader.right_of(self, x: Int, y: Int) -> Int {
  cell = @box_at(x, y)
  if cell.content is :loop_bar(_) { @right_of(x, foot(cell)) } else { x + cell.area.width }
}

// Reads down a column for as long as it keeps its width, and leaves `y` at its foot.
fn Reader.column(self, left: Int, right: Int, edit y: Int, bottom: Int) -> List<Statement> {
  var body = List<Statement>()
  while y < bottom and @right_of(left, y) == right {
    cell = @box_at(left, y)
    y = foot(cell)
    match cell.content {
      :caption(_) | :case_label(_) | :empty_body | :empty_branch => {}
      :step(words) => body.push(:step(words.text))
      :reference(number) => body.append(read_panel(number, @all))
      :loop_test(_, _) => {
        bar = @box_at(left, y)
        body.push(@repetition(cell, bar, :before))
        y = foot(bar)
      }
      :loop_bar(_) => {
        below = @box_at(left, y)
        body.push(@repetition(below, cell, :after))
        y = foot(below)
      }
      :question(words, fan) => {
        question: Question = if fan.has_answers {
          :condition(words.text)
        } else {
          :selector(words.text)
        }

        body.push(:decision(Decision {
          question,
          branches: @branches(left, right, edit y, bottom),
        }))
      }
      :more_cases(_) => body.push(:decision(Decision {
        question: :more_cases,
        branches: @branches(left, right, edit y, bottom),
      }))
    }
  }

  body
}

fn Reader.repetition(self, test_box: Cell, bar: Cell, position: chart.TestPosition) -> Statement {
  :loop_test(words, _) = test_box.content else panic("a bar has a test")
  var y = bar.area.y
  body =
    @column(bar.area.x + bar.area.width, test_box.area.x + test_box.area.width, edit y, foot(bar))
  expect y == foot(bar)
  :repetition(Repetition { text: words.text, position, body })
}

fn Reader.branches(self, left: Int, right: Int, edit y: Int, bottom: Int) -> List<Branch> {
  top = y
  var found = List<Branch>(), x = left
  while x < right {
    var end = top
    edge = @right_of(x, top)
    body = @column(x, edge, edit end, if x == left { bottom } else { y })
    if x == left { y = end }
    expect end == y
    if body is [:decision(Decision { question: :more_cases, branches: later })] {
      found.extend(later)
    } else {
      label: Text? = if @box_at(x, top).content is :case_label(words) { words.text } else { none }
      found.push(Branch { label, body })
    }

    x = edge
  }

  found
}

fn read_figure(figure: Figure, all: [Figure]) -> List<Statement> {
  var y = 0
  body = Reader { figure, all }.column(0, figure.width, edit y, figure.height)
  expect y == figure.height
  body
}

fn read_panel(number: Int, all: [Figure]) -> List<Statement> {
  named = all.filter(figure => figure.caption == panel_name("Part", number))
  expect named.size == 1
  read_figure(named[0], all)
}

test "a student who follows the boxes and the panels finds each statement where it was written" (
  first: List<Move>,
  second: List<Move>,
  page: PageWidth,
) {
  bodies = [build(first.first_items(25)), build(second.first_items(25))]
  all = figures(bodies.map(body => Chart { title: none, body }), each_room(page), "Part")
  charts = all.filter(figure => figure.caption is none)
  expect charts.map(figure => outline(read_figure(figure, all)))
    == bodies.map(body => outline(body))
}
