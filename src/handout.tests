// These tests read the lines and the texts back from the SVG, since that's what gets printed.
import ./boxes { Cell, Rect }
import ./chart { Branch, Decision, Repetition, Statement }
import ./content { Content }
import ./keywords { Keywords }
import ./metrics { Minimum }
import ./pages { Slice }
import ./readback { TextElement, attribute, text_elements }
import ./samples { Move, Phrase, build, each_room }
import ./sheet { Paper }

// One character of a line that runs across from (x, y), or one row of a line that runs down.
type Piece = across(Int, Int) | down(Int, Int)

data Ink { solid: Set<Piece>, dashed: Set<Piece> }

// Returns the grid line at a place on the paper, or none if it's between two.
fn grid_line(points: Str, unit: F64) -> Int? {
  at = ((points.to_float() else panic("a path holds numbers")) - 42.0) / unit
  if (at - at.round()).abs() < 0.001 { at.round().to_int() } else { none }
}

// Leaves out slanted lines, and those that end between the grid's lines.
fn pieces(path: Str, sheet: Sheet) -> Set<Piece> {
  var found = Set<Piece>()
  for segment in path.split('M') {
    [a, b, c, d] = segment.split_in(ascii_set("L ")) else continue
    x1 = grid_line(a, sheet.character_width()) else continue
    y1 = grid_line(b, sheet.row_height()) else continue
    x2 = grid_line(c, sheet.character_width()) else continue
    y2 = grid_line(d, sheet.row_height()) else continue
    if y1 == y2 { found.extend(across(min(x1, x2), max(x1, x2), y1)) }
    if x1 == x2 { found.extend(down(x1, min(y1, y2), max(y1, y2))) }
  }

  found
}

fn across(left: Int, right: Int, y: Int) -> List<Piece> {
  List.filled_by(right - left, at => Piece.across(left + at, y))
}

fn down(x: Int, top: Int, bottom: Int) -> List<Piece> {
  List.filled_by(bottom - top, at => Piece.down(x, top + at))
}

fn ink_on(page: Str, sheet: Sheet) -> Ink {
  var ink = Ink { solid: Set(), dashed: Set() }
  for line in page.lines() {
    (path, rest) = (line.strip_prefix(`<path d="`) else continue).cut('"')
    edit kind = if rest?.contains("stroke-dasharray") == true { ink.dashed } else { ink.solid }
    kind.add_all(pieces(path, sheet))
  }

  ink
}

fn content_at(figure: Figure, x: Int, y: Int) -> Content? {
  cell = try figure.cells.first_where(
    Cell { area, .. } => area.x <= x < area.x + area.width and area.y <= y < area.y + area.height
  )
  cell.content
}

// Whether the boxes above and below a place make one shape.
fn is_joined(figure: Figure, x: Int, y: Int) -> Bool {
  (content_at(figure, x, y - 1), content_at(figure, x, y)) is (
    some(:loop_test(_, :before)),
    some(:loop_bar(:before)),
  )
    | (some(:loop_bar(:after)), some(:loop_test(_, :after)))
    | (some(:question(_, _) | :more_cases(_)), some(:case_label(_)))
}

// Adds the four sides of each box that's in the slice, and the dashes where the figure is cut.
fn Ink.add_outlines(edit self, figure: Figure, slice: Slice, width: Int) {
  shift = slice.top - slice.first
  cuts = [slice.first, slice.end].filter(y => 0 < y < figure.height)
  for y in cuts { @dashed.extend(across(0, width, y + shift)) }
  for Cell { area, content } in figure.cells {
    top = max(area.y, slice.first)
    bottom = min(area.y + area.height, slice.end)
    if top >= bottom or content is :caption(_) { continue }
    for x in [area.x, area.x + area.width] { @solid.extend(down(x, top + shift, bottom + shift)) }
    for y in [top, bottom].filter(y => not cuts.has(y)) {
      for x in area.x..area.x + area.width {
        if not is_joined(figure, x, y) { @solid.add(:across(x, y + shift)) }
      }
    }
  }
}

// A large font makes a small page, so that short charts have panels and are cut.
type LargeFont = Int where 24 <= it <= 36

data Job {
  drawn: List<(Phrase?, List<Move>)>,
  paper: Paper,
  is_landscape: Bool,
  font_size: LargeFont,
}

// A handout, and where its boxes belong.
data Printed { sheet: Sheet, figures: List<Figure>, slices: List<Slice>, pages: List<Text> }

fn Job.print(self) -> Printed {
  charts = @drawn.first_items(3).map(((title, moves)) => Chart {
    title: title.map(phrase => Text(phrase.text)),
    body: build(moves.first_items(15)),
  })

  sheet = Sheet { paper: @paper, is_landscape: @is_landscape, font_size: @font_size }
  room = each_room(sheet.characters())
  labels = Keywords.of(:en).labels
  all = figures.figures(charts, room, labels.part)
  slices = pages.paginate(all, sheet.rows())
  printed = render(charts, labels, sheet, room)
  expect printed.size == (slices.last().map(slice => slice.page + 1) else 0)
  Printed { sheet, figures: all, slices, pages: printed }
}

test "every box is closed on all four sides, but for its joins and the dashes at a cut" (job: Job) {
  Printed { sheet, figures: all, slices, pages: printed } = job.print()
  for number, page in printed {
    var expected = Ink { solid: Set(), dashed: Set() }
    for slice in slices.filter(slice => slice.page == number) {
      expected.add_outlines(all[slice.figure], slice, sheet.characters())
    }

    ink = ink_on(page, sheet)
    expect expected.solid.difference(ink.solid) == Set<Piece>()
    expect ink.dashed == expected.dashed

    // A fan's lines run down inside its box, but no other line runs across.
    expect ink.solid.difference(expected.solid).all(piece => piece is :down(_, _))
  }
}

// A rectangle on the paper, in points.
data Area { left: F64, right: F64, top: F64, bottom: F64 }

// Allows for the SVG's rounding.
fn Area.holds(self, inner: Area) -> Bool {
  @left - 0.02 <= inner.left
    and inner.right <= @right + 0.02
    and @top - 0.02 <= inner.top
    and inner.bottom <= @bottom + 0.02
}

fn on_paper(sheet: Sheet, left: Int, right: Int, top: Int, bottom: Int) -> Area {
  size = F64(sheet.font_size)
  Area {
    left: 42.0 + 0.6 * size * F64(left),
    right: 42.0 + 0.6 * size * F64(right),
    top: 42.0 + 1.5 * size * F64(top),
    bottom: 42.0 + 1.5 * size * F64(bottom),
  }
}

// A line of text or an empty branch's sign, and the room that it takes.
data Writing { text: Text, size: F64, area: Area }

fn writing_on(page: Str) -> List<Writing> {
  signs = page.lines().filter(line => line.starts_with("<circle")).map(line => {
    (x, y, r) = (attribute(line, "cx"), attribute(line, "cy"), attribute(line, "r"))
    area = Area { left: x - r, right: x + r, top: y - r, bottom: y + r }
    Writing { text: "∅", size: 0.0, area }
  })

  signs + text_elements(page).map(TextElement { text, left, width, baseline, size, .. } => {
    (top, bottom) = (baseline - 0.78 * size, baseline + 0.24 * size)
    Writing { text, size, area: Area { left, right: left + width, top, bottom } }
  })
}

// Returns what belongs in one row of a box, from the left.
fn row_of(content: Content, row: Int) -> List<Text> {
  match content {
    :question(words, fan) if fan.has_answers and row == words.lines.size => ["yes", "no"]
    :caption(words)
      | :step(words)
      | :loop_test(words, _)
      | :question(words, _)
      | :case_label(words) => if row < words.lines.size { [words.lines[row]] } else { [] }
    :more_cases(_) => if row == 0 { ["…"] } else { [] }
    :reference(number) => if row == 0 { [figures.panel_name("Part", number)] } else { [] }
    :empty_body | :empty_branch | :loop_bar(_) => []
  }
}

// Checks each row of a box that's in the slice, and returns how many things are written there.
fn check_box(cell: Cell, slice: Slice, sheet: Sheet, writing: [Writing]) -> Int {
  Rect { x, y, width, height } = cell.area
  (first, end, shift) = (max(y, slice.first), min(y + height, slice.end), slice.top - slice.first)
  if first >= end { return 0 }
  whole = on_paper(sheet, x, x + width, first + shift, end + shift)
  inside = writing.filter(item => whole.holds(item.area))
  if cell.content is :empty_body | :empty_branch {
    expect inside.map(item => item.text) == ["∅"]
    return 1
  }

  var count = 0
  for row in first..end {
    strip = on_paper(sheet, x, x + width, row + shift, row + shift + 1)
    found = inside.filter(item => strip.holds(item.area)).sorted_by(item => item.area.left)
    expect found.map(item => item.text) == row_of(cell.content, row - y)
    count += found.size

    // A statement is in the font's size, unless it's one character that's too wide for the box.
    if found is [only] and cell.content is not :reference(_) {
      is_too_wide =
        unicode.grapheme_count(only.text) == 1 and unicode.display_width(only.text) >= width
      expect (only.size == F64(sheet.font_size)) != is_too_wide
    }
  }

  count
}

test "each line of text is printed in its own box and row, and nothing else is" (job: Job) {
  Printed { sheet, figures: all, slices, pages: printed } = job.print()
  grid = on_paper(sheet, 0, sheet.characters(), 0, sheet.rows())
  paper = Area { left: 0.0, right: sheet.width(), top: 0.0, bottom: sheet.height() }
  for number, page in printed {
    writing = writing_on(page)
    expect writing.all(item => paper.holds(item.area))

    // The margins hold only the sign that a figure goes on, and the page's number.
    here = slices.filter(slice => slice.page == number)
    above = writing.filter(item => item.area.bottom <= grid.top).map(item => item.text)
    below = writing.filter(item => item.area.top >= grid.bottom).map(item => item.text)
    caption = all[here[0].figure].caption
    continued = caption.map(text => "… {text}") else "…"
    expect above == if here[0].first > 0 { [continued] } else { List<Text>() }
    expect below == if printed.size > 1 { ["{number + 1} / {printed.size}"] } else { List<Text>() }

    boxed =
      here.sum(slice => all[slice.figure].cells.sum(cell => check_box(cell, slice, sheet, writing)))
    expect above.size + boxed + below.size == writing.size
  }
}

test "the notes in the margin stay on the paper, however long the title is" (sheet: Sheet) {
  body = List.filled(sheet.rows(), Statement.step("a"))
  room = Room { page: sheet.characters(), minimum: Minimum { width: 5 } }
  printed = render(
    [Chart { title: "title ".repeat(40).trim(), body }],
    Keywords.of(:en).labels,
    sheet,
    room,
  )
  printable = Area {
    left: 42.0,
    right: sheet.width() - 42.0,
    top: 20.0,
    bottom: sheet.height() - 20.0,
  }

  expect writing_on(printed[1]).any(item => item.text.starts_with("… title"))
  expect writing_on(printed[1]).all(item => printable.holds(item.area))
}

// Returns where the solid lines end that come down from above to the grid line `y`.
fn line_ends(page: Str, sheet: Sheet, y: Int) -> List<Int> {
  path = page.lines().first_where(line => line.starts_with("<path")) else panic("it has lines")
  path.split('"').list()[1].split('M').filter_map(segment => {
    [_, b, c, d] = segment.split_in(ascii_set("L ")) else return none
    if b == d or grid_line(d, sheet.row_height()) != y { return none }
    grid_line(c, sheet.character_width())
  })
}

test "the lines below a question lead to the edges of its columns" (job: Job) {
  Printed { sheet, figures: all, slices, pages: printed } = job.print()
  for slice in slices {
    figure = all[slice.figure]
    for Cell { area, content } in figure.cells {
      foot = area.y + area.height
      if content is not (:question(_, _) | :more_cases(_))
          or not (slice.first < foot <= slice.end) {
        continue
      }

      // A column begins wherever a box does, unless that's beside a loop's bar.
      below = figure.cells.filter(cell => cell.area.y == foot).map(cell => cell.area.x)
      edges = below.filter(
        x => area.x < x < area.x + area.width
          and content_at(figure, x - 1, foot) is not some(:loop_bar(_))
      )
      ends = line_ends(printed[slice.page], sheet, foot + slice.top - slice.first)

      // Both slanted lines end at the last edge.
      expect ends.filter(x => area.x < x < area.x + area.width).sorted()
        == (edges + edges.last_items(1)).sorted()
    }
  }
}

// Pieces of a text. Their straight double quotes are paired, so a piece means the same anywhere.
table Word      | text: Str       | has_letter: Bool | begins_from_right: Bool | turns_text: Bool {
  variable      | "a"             | true             | false                   | false
  long          | "the sum of it" | true             | false                   | false
  aleph_number  | "\u{2135}"      | true             | false                   | false
  sign          | "> 0"           | false            | false                   | false
  arabic_digit  | "٣"             | false            | false                   | false
  mark          | "1\u{200f}"     | false            | false                   | false
  hebrew        | "גדול"          | true             | true                    | true
  arabic        | "أكبر"          | true             | true                    | true
  adlam         | "\u{1e900}"     | true             | false                   | true
  joined        | "b-מ"           | true             | false                   | true
  quoted        | `"שלום"`        | true             | true                    | false
  quoted_later  | `"a مرحبا b"`   | true             | false                   | false
  between_pairs | `"a"או"b"`      | true             | false                   | true
  curly_quoted  | "“a שלום”"      | true             | false                   | true
}

// Returns each text on the pages, and whether it's set from the right.
fn directions(printed: [Text]) -> List<(Text, Bool)> {
  printed.flat_map(
    page => text_elements(page).map(element => (element.text, element.is_from_right))
  )
}

const small_page = Sheet { paper: :a4, is_landscape: false, font_size: 36 }
const small_room = Room { page: small_page.characters(), minimum: Minimum { width: 5 } }

test "all of a text is set from the right just if it begins so, or has such a letter outside quotes" (
  first: Word,
  others: List<Word>,
  has_odd_quote: Bool,
) {
  words = [first] + others.first_items(12)
  text = words.map(word => word.text).join(" ") + (if has_odd_quote { ` 5" ב` } else { "" })
  expected = has_odd_quote
    or words.any(word => word.turns_text)
    or words.first_where(word => word.has_letter)?.begins_from_right == true

  step = Statement.step(text)
  cases = List.filled(2, Branch { label: text, body: [step] })
  body: List<Statement> = [
    :repetition(Repetition { text, position: :before, body: [step] }),
    :repetition(Repetition { text, position: :after, body: [step] }),
    :decision(Decision {
      question: :condition(text),
      branches: List.filled(2, Branch { body: [] }),
    }),
    :decision(Decision { question: :selector(text), branches: cases }),
  ]

  // The steps at the end bring the title into the next page's margin, where it may be cut short.
  chart = Chart { title: text, body: body + List.filled(small_page.rows(), step) }
  printed = render([chart], Labels { yes: "Y", no: "N" }, small_page, small_room)
  for (line, is_from_right) in directions(printed) {
    if line is "Y" | "N" or line.contains(" / ") { continue }
    expect is_from_right == expected
  }
}

test "a panel's caption goes by its title too, but a yes, a no or a reference by its first letter" {
  chart = Chart { title: "f של x", body: samples.body_of("if x\n" + "elif x\n".repeat(4)) }
  labels = Labels { yes: "Y כן", no: "לא N", part: "P חלק" }
  found = directions(render([chart], labels, small_page, small_room))
  expect found.has(("P חלק A (f של x)", true)) and found.has(("P חלק A", false))
  expect found.has(("Y כן", false)) and found.has(("לא N", true))
}

// The tests above have no Hebrew yes or panel's name, and no page or panel of mixed statements.
test "Hebrew is set from the right beside English, in labels, and in panels that go on overleaf" {
  sheet = Sheet { ..small_page, font_size: each(24..=36) }
  room = Room { page: sheet.characters(), minimum: Minimum { width: 9 } }
  nested = "if x\n if אב\n  if x\n" + "   הדפס x\n   print x\n".repeat(sheet.rows())
  chart = Chart { title: each("מיון x", "sort"), body: samples.body_of(nested) }
  labels = Labels { yes: "כן", no: "לא", part: "חלק" }
  found = directions(render([chart], labels, sheet, room))
  for start in ["כן", "לא", "אב", "הדפס", "print", "חלק A (", "… חלק"] {
    expect found.any(((text, _)) => text.starts_with(start))
  }

  expect found.has(("חלק A", true))
  for (text, is_from_right) in found {
    expect is_from_right == (text.trim_prefix("… ").char_list().first() is some('א'..='ת'))
  }
}

// Empty loops stay empty.
fn fill_branches(edit body: List<Statement>) {
  for edit statement in body {
    if edit statement is :repetition(inner) { fill_branches(edit inner.body) }
    if edit statement is :decision(inner) {
      for edit branch in inner.branches {
        if branch.body.is_empty() { branch.body.push(:step("wait")) }
        fill_branches(edit branch.body)
      }
    }
  }
}

type SmallMinimum = Int where 5 <= it <= 17

test "narrowing empty columns changes nothing in a handout that has none" (
  moves: List<Move>,
  font_size: LargeFont,
  width: SmallMinimum,
) {
  var body = build(moves.first_items(15))
  fill_branches(edit body)
  charts = [Chart { title: "a title", body }]
  sheet = Sheet { paper: :a4, is_landscape: true, font_size }
  printed = [false, true].map(narrows_empty => {
    room = Room { page: sheet.characters(), minimum: Minimum { width, narrows_empty } }
    render(charts, Keywords.of(:en).labels, sheet, room)
  })

  expect printed[0] == printed[1]
}
