// These tests read the lines back from the SVG, since that's what gets printed.
import ./boxes { Cell }
import ./content { Content }
import ./keywords { Keywords }
import ./pages { Slice }
import ./samples { Move, build }
import ./sheet { Paper }

// One character of a line that runs across from (x, y), or one row of a line that runs down.
type Piece = across(Int, Int) | down(Int, Int)

data Ink { solid: Set<Piece>, dashed: Set<Piece> }

// Returns the grid line at a place on the paper, or none if it's between two.
fn grid_line(points: Str, unit: F64) -> Int? {
  at = ((points.to_float() else panic("a path holds numbers")) - 42.0) / unit
  if (at - at.round()).abs() < 0.001 { at.round().to_int() } else { none }
}

// Leaves out slanted lines, and those that end between the grid's lines.
fn pieces(path: Str, sheet: Sheet) -> Set<Piece> {
  var found = Set<Piece>()
  for segment in path.split('M') {
    [a, b, c, d] = segment.split_in(ascii_set("L ")) else continue
    x1 = grid_line(a, sheet.character_width()) else continue
    y1 = grid_line(b, sheet.row_height()) else continue
    x2 = grid_line(c, sheet.character_width()) else continue
    y2 = grid_line(d, sheet.row_height()) else continue
    if y1 == y2 { found.extend(across(min(x1, x2), max(x1, x2), y1)) }
    if x1 == x2 { found.extend(down(x1, min(y1, y2), max(y1, y2))) }
  }

  found
}

fn across(left: Int, right: Int, y: Int) -> List<Piece> {
  List.filled_by(right - left, at => Piece.across(left + at, y))
}

fn down(x: Int, top: Int, bottom: Int) -> List<Piece> {
  List.filled_by(bottom - top, at => Piece.down(x, top + at))
}

fn ink_on(page: Str, sheet: Sheet) -> Ink {
  var ink = Ink { solid: Set(), dashed: Set() }
  for line in page.lines() {
    (path, rest) = (line.strip_prefix(`<path d="`) else continue).cut('"')
    edit kind = if rest?.contains("stroke-dasharray") == true { ink.dashed } else { ink.solid }
    kind.add_all(pieces(path, sheet))
  }

  ink
}

fn content_at(figure: Figure, x: Int, y: Int) -> Content? {
  cell = try figure.cells.first_where(
    Cell { area, .. } => area.x <= x < area.x + area.width and area.y <= y < area.y + area.height
  )
  cell.content
}

// Whether the boxes above and below a place make one shape.
fn is_joined(figure: Figure, x: Int, y: Int) -> Bool {
  (content_at(figure, x, y - 1), content_at(figure, x, y)) is (
    some(:loop_test(_, :before)),
    some(:loop_bar(:before)),
  )
    | (some(:loop_bar(:after)), some(:loop_test(_, :after)))
    | (some(:question(_, _) | :more_cases(_)), some(:case_label(_)))
}

// Adds the four sides of each box that's in the slice, and the dashes where the figure is cut.
fn Ink.add_outlines(edit self, figure: Figure, slice: Slice, width: Int) {
  shift = slice.top - slice.first
  cuts = [slice.first, slice.end].filter(y => 0 < y < figure.height)
  for y in cuts { @dashed.extend(across(0, width, y + shift)) }
  for Cell { area, content } in figure.cells {
    top = max(area.y, slice.first)
    bottom = min(area.y + area.height, slice.end)
    if top >= bottom or content is :caption(_) { continue }
    for x in [area.x, area.x + area.width] { @solid.extend(down(x, top + shift, bottom + shift)) }
    for y in [top, bottom].filter(y => not cuts.has(y)) {
      for x in area.x..area.x + area.width {
        if not is_joined(figure, x, y) { @solid.add(:across(x, y + shift)) }
      }
    }
  }
}

// A large font makes a small page, so that short charts have panels and are cut.
type LargeFont = Int where 24 <= it <= 36

test "every box is closed on all four sides, but for its joins and the dashes at a cut" (
  drawn: List<(Bool, List<Move>)>,
  paper: Paper,
  is_landscape: Bool,
  font_size: LargeFont,
) {
  charts = drawn.first_items(3).map(((has_title, moves)) => Chart {
    title: if has_title { "a title" } else { none },
    body: build(moves.first_items(15)),
  })

  sheet = Sheet { paper, is_landscape, font_size }
  room = Room { page: sheet.characters(), minimum: 5 }
  labels = Keywords.of(:en).labels
  all = figures.figures(charts, room, labels.part)
  slices = pages.paginate(all, sheet.rows())
  for number, page in render(charts, labels, sheet, room) {
    var expected = Ink { solid: Set(), dashed: Set() }
    for slice in slices.filter(slice => slice.page == number) {
      expected.add_outlines(all[slice.figure], slice, room.page)
    }

    ink = ink_on(page, sheet)
    expect expected.solid.difference(ink.solid) == Set<Piece>()
    expect ink.dashed == expected.dashed

    // A fan's lines run down inside its box, but no other line runs across.
    expect ink.solid.difference(expected.solid).all(piece => piece is :down(_, _))
  }
}
