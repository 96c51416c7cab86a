// Draws the cells of a figure that fall on one page.
import ./boxes { Cell }
import ./content { Fan }
import ./direction { begins_right_to_left }
import ./figures { Figure, panel_name }
import ./keywords { Labels }
import ./marks { Label, Mark, Point, Tint, ascent, descent, text_width }
import ./metrics { bar_width, padding }
import ./pages { Slice }
import ./wrap { Wrapped }

const inset = F64(padding) / 2.0

// From the top of a row to the baseline of its text.
const baseline = 0.71

// Yes and no are smaller than a statement, and sit this far above the foot of their row.
const answer_scale = 0.85
const answer_lift = 0.2

// The part of a cell that's on this page. It shows the cell's rows `first..end`.
data View { left: F64, right: F64, top: F64, bottom: F64, first: Int, end: Int }

fn View.width(self) -> F64 { @right - @left }

// Returns the lines of a cell's text that are on this page.
fn View.lines(self, words: Wrapped) -> List<Text> {
  copy words.lines[min(@first, words.lines.size)..min(@end, words.lines.size)]
}

// A line is too wide only if it's a single character, such as a long conjunct in Devanagari, which
// can't be wrapped. That shrinks to fit.
fn View.label(self, text: Str) -> Label {
  scale = min(1.0, (@width() - F64(padding)) / text_width(text))
  Label { text, left: 0.0, baseline: 0.0, scale }
}

fn view_of(cell: Cell, slice: Slice) -> View? {
  area = cell.area
  first = max(area.y, slice.first)
  end = min(area.y + area.height, slice.end)
  if first >= end { return none }
  View {
    left: F64(area.x),
    right: F64(area.x + area.width),
    top: F64(slice.top + first - slice.first),
    bottom: F64(slice.top + end - slice.first),
    first: first - area.y,
    end: end - area.y,
  }
}

fn line(x1: F64, y1: F64, x2: F64, y2: F64) -> Mark {
  :line(Point { x: x1, y: y1 }, Point { x: x2, y: y2 })
}

// Where a figure is cut, it ends in dashes, and begins with them on the next page.
pub fn draw(figure: Figure, slice: Slice, labels: Labels) -> List<Mark> {
  var marks = List<Mark>()
  for cell in figure.cells {
    view = view_of(cell, slice) else continue
    draw_box(cell, view, cell.area.y > slice.first or slice.first == 0, edit marks)
    draw_content(cell, view, labels, edit marks)
  }

  right = F64(figure.width)
  top = F64(slice.top)
  bottom = F64(slice.top + slice.end - slice.first)
  if slice.first > 0 {
    marks.push(:dashes(Point { x: 0.0, y: top }, Point { x: right, y: top }))
  }

  (from, to) = (Point { x: 0.0, y: bottom }, Point { x: right, y: bottom })
  marks.push(if slice.end < figure.height { :dashes(from, to) } else { :line(from, to) })
  marks
}

// A cell's lower edge is drawn by what's below it. A loop's bar and its test have no edge between
// them, so that they make one shape.
fn draw_box(cell: Cell, view: View, has_top: Bool, edit marks: List<Mark>) {
  View { left, right, top, bottom, .. } = view
  tint: Tint? = match cell.content {
    :caption(_) => return
    :step(_) | :empty_body | :empty_branch => none
    :loop_test(_, _) | :loop_bar(_) => :repetition
    :question(_, _) | :more_cases(_) | :case_label(_) => :decision
    :reference(_) => :reference
  }

  if tint is some(color) {
    marks.push(:fill(Point { x: left, y: top }, Point { x: right, y: bottom }, color))
  }

  marks.push(line(left, top, left, bottom))
  marks.push(line(right, top, right, bottom))
  if not has_top { return }
  match cell.content {
    :loop_bar(:before) | :case_label(_) => {}
    :loop_test(_, :after) => marks.push(line(left + F64(bar_width), top, right, top))
    else => marks.push(line(left, top, right, top))
  }
}

fn draw_content(cell: Cell, view: View, labels: Labels, edit marks: List<Mark>) {
  match cell.content {
    :caption(words) => draw_lines(words, view, true, edit marks)
    :step(words) | :loop_test(words, _) | :case_label(words) =>
      draw_lines(words, view, false, edit marks)
    :question(words, fan) => draw_question(words, fan, view, labels, edit marks)
    :more_cases(fan) => draw_question(Wrapped("…", 1), fan, view, labels, edit marks)
    :reference(number) => draw_reference(panel_name(labels.part, number), view, edit marks)
    :empty_body | :empty_branch => {
      middle = Point { x: (view.left + view.right) / 2.0, y: (view.top + view.bottom) / 2.0 }
      marks.push(:empty_sign(middle))
    }
    :loop_bar(_) => {}
  }
}

fn draw_lines(words: Wrapped, view: View, is_bold: Bool, edit marks: List<Mark>) {
  is_right_to_left = words.is_right_to_left
  for row, text in view.lines(words) {
    label = view.label(text)
    left = if is_right_to_left { view.right - inset - label.width() } else { view.left + inset }
    y = view.top + F64(row) + baseline
    marks.push(:label(Label { ..label, left, baseline: y, is_bold, is_right_to_left }))
  }
}

// A reference has the doubled sides of a call, and a name that shrinks if it has to.
fn draw_reference(name: Str, view: View, edit marks: List<Mark>) {
  for x in [view.left + 0.7, view.right - 0.7] { marks.push(line(x, view.top, x, view.bottom)) }
  if view.first > 0 { return }
  scale = min(1.0, (view.width() - 2.0) / text_width(name))
  left = view.left + (view.width() - text_width(name) * scale) / 2.0
  marks.push(:label(Label {
    text: name,
    left,
    baseline: view.top + baseline,
    scale,
    is_bold: true,
    is_right_to_left: begins_right_to_left(name),
  }))
}

// Two slanted lines meet above the last column's left edge. They start at the top corners if the
// question fits between them, and otherwise as little further down the sides as clears it.
fn draw_question(words: Wrapped, fan: Fan, view: View, labels: Labels, edit marks: List<Mark>) {
  View { left, right, top, bottom, .. } = view
  lines = view.lines(words).map(text => view.label(text))
  has_fan = view.end > words.lines.size
  apex = left + F64(fan.edges[fan.edges.size - 1])
  var start = if has_fan { top } else { bottom }
  for row, label in lines {
    foot = top + F64(row) + baseline + descent
    start = max(start, bottom - (bottom - foot) * view.width() / (label.width() + F64(padding)))
  }

  is_right_to_left = words.is_right_to_left
  for row, label in lines {
    y = top + F64(row) + baseline
    descended = if y + descent > start { (y + descent - start) / (bottom - start) } else { 0.0 }
    middle = (1.0 - descended) * (left + right) / 2.0 + descended * apex
    marks.push(:label(Label {
      ..label,
      left: middle - label.width() / 2.0,
      baseline: y,
      is_right_to_left,
    }))
  }

  if not has_fan { return }
  marks.push(line(left, start, apex, bottom))
  marks.push(line(right, start, apex, bottom))
  for edge in fan.edges[..fan.edges.size - 1] {
    x = left + F64(edge)
    marks.push(line(x, start + (bottom - start) * (x - left) / (apex - left), x, bottom))
  }

  if fan.has_answers {
    yes = answer(labels.yes, apex - left, bottom - start, bottom)
    no = answer(labels.no, right - apex, bottom - start, bottom)
    marks.push(:label(Label { ..yes, left: left + inset }))
    marks.push(:label(Label { ..no, left: right - inset - no.width() }))
  }
}

// Sizes a yes or a no to fit in the corner of a right triangle, with its width and its height.
fn answer(text: Str, width: F64, height: F64, bottom: F64) -> Label {
  free = 1.0 - answer_lift / height - 2.0 * inset / width
  scale = min(answer_scale, free / (text_width(text) / width + ascent / height))
  is_right_to_left = begins_right_to_left(text)
  Label { text, left: 0.0, baseline: bottom - answer_lift, scale, is_right_to_left }
}
