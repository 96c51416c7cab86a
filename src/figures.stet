// Turns charts into the rectangles of a handout: each chart, and then its panels.
import ./boxes { Cell, all_have_room, arranged, covers, layers }
import ./chart { Chart, Panel, Statement, is_whole, panels_in, written }
import ./layout
import ./panels { Room, are_new, keeps_columns, moved_only_for_room, needed }
import ./shape { figure_shape }

// `body` is what the cells show, with a panel in place of each part that moved.
pub type Figure {
  pub readonly caption: Text?,
  pub readonly width: Int,
  pub readonly height: Int,
  pub readonly cells: List<Cell>,
  pub readonly body: ProofOnly<List<Statement>>,
} where height > 0
  // The cells fill one rectangle, with no gap and no overlap.
  claim every x: Int, y: Int { layers(@cells, x, y) == covers(0, 0, @width, @height, x, y) }

  // They show each statement and each empty branch once, in order, inside its own branch or loop.
  claim arranged(@cells, figure_shape(@caption, @body), 0, 0, @width, @height)

// A caption is the figure's first cell.
pub fn Figure.has_right_to_left_caption(self) -> Bool {
  @cells[0].content is :caption(words) and words.is_right_to_left
}

// Panels are lettered A to Z, then AA, AB and so on.
spec fn letters(number: Int) -> [u8] {
  if number <= 0 { [] } else { letters((number - 1) / 26) + [u8('A' + (number - 1) % 26)] }
}

// `part` is the word for a panel.
spec fn name_of(part: Str, number: Int) -> [u8] { part.bytes + [' '] + letters(number) }

pub proof fn no_two_panels_share_a_name(part: Str, a: Int, b: Int) {
  require 0 <= a < b
  claim name_of(part, a) != name_of(part, b)
}

pub fn panel_name(part: Str, number: Int) -> Text {
  claim result.bytes == name_of(part, number)

  var suffix = "", left = number
  while left > 0 {
    invariant letters(left) + suffix.bytes == letters(number)

    suffix = "{Char(u8('A' + (left - 1) % 26))}{suffix}"
    left = (left - 1) / 26
  }

  "{part} {suffix}"
}

spec fn caption_of(part: Str, number: Int, title: Text?) -> [u8] {
  text = title else return name_of(part, number)
  name_of(part, number) + " (".bytes + text.bytes + ")".bytes
}

fn panel_caption(part: Str, number: Int, title: Text?) -> Text {
  claim result.bytes == caption_of(part, number, title)

  name = panel_name(part, number)
  if title is some(text) { "{name} ({text})" } else { name }
}

// With the panels that it refers to, the figure shows just what was written. It's as wide as the
// page, no column is narrower than its minimum, and a part moved out of it only for lack of room.
// A switch that's split has as many columns as the page holds.
spec fn shows(figure: Figure, body: [Statement], room: Room) -> Bool {
  written(figure.body) == written(body)
    and figure.width == room.page
    and all_have_room(figure.cells, room.minimum)
    and (needed(body, room.minimum) > room.page or figure.body == body)
    and moved_only_for_room(figure.body, room.page, room.minimum)
    and keeps_columns(body, figure.body, room)
}

spec fn shows_panel(figure: Figure, panel: Panel, title: Text?, room: Room, part: Str) -> Bool {
  shows(figure, panel.body, room)
    and figure.caption is some(caption)
    and caption.bytes == caption_of(part, panel.number, title)
}

spec fn referred_to(figures: [Figure]) -> [Panel] {
  figures.flat_map(figure => panels_in(figure.body))
}

// The figures are the chart, and then one for each reference in any of them, under its name. They
// are numbered on from `earlier` panels.
spec fn show_chart(figures: [Figure], chart: Chart, room: Room, part: Str, earlier: Int) -> Bool {
  moved = referred_to(figures)
  figures.size == 1 + moved.size
    and figures[0].caption == chart.title
    and shows(figures[0], chart.body, room)
    and every at, panel in moved {
      panel.number == earlier + at + 1
        and shows_panel(figures[at + 1], panel, chart.title, room, part)
    }
}

// Each chart's figures follow those of the one before. All but one for each chart are panels.
spec fn show_charts(figures: [Figure], charts: [Chart], room: Room, part: Str) -> Bool {
  if charts.size == 0 { return figures.size == 0 }
  last = charts.size - 1
  any at in 0..=figures.size {
    show_charts(figures[..at], charts[..last], room, part)
      and show_chart(figures[at..], charts[last], room, part, at - last)
  }
}

// Adds the parts that it moves out to `moved`. `count` is the number of panels so far.
fn figure(
  caption: Text?,
  body: [Statement],
  room: Room,
  edit count: Int,
  edit moved: List<Panel>,
) -> Figure {
  proved require is_whole(body)
  claim result.caption == caption and shows(result, body, room)
  claim moved == old moved + panels_in(result.body)
  claim are_new(panels_in(result.body), old count, count)

  fitted = panels.fit(body, room, edit count)
  block = layout.figure_block(caption, fitted, room.minimum, room.page)
  add_panels(fitted, edit moved)
  Figure {
    caption,
    width: block.width,
    height: block.height,
    cells: block.cells(),
    body: proof_only(fitted),
  }
}

fn add_panels(body: [Statement], edit moved: List<Panel>) {
  claim moved == old moved + panels_in(body)

  for at, statement in body {
    invariant moved == old moved + panels_in(body[..at])

    match statement {
      :step(_) => {}
      :repetition(repetition) => add_panels(repetition.body, edit moved)
      :decision(decision) => for index, branch in decision.branches {
        invariant moved
          == old moved
            + panels_in(body[..at])
            + decision.branches[..index].flat_map(done => panels_in(done.body))

        add_panels(branch.body, edit moved)
      }
      :panel(panel) => moved.push(panel)
    }
  }
}

// A panel's statements are dropped once it's drawn. Otherwise a long chain of panels would hold a
// copy of its whole tail in every link.
fn chart_figures(chart: Chart, room: Room, part: Str, edit count: Int) -> List<Figure> {
  proved require is_whole(chart.body)
  claim show_chart(result, chart, room, part, old count)
  claim count == old count + result.size - 1

  var moved = List<Panel>()
  var found: List<Figure> = [figure(chart.title, chart.body, room, edit count, edit moved)]
  while not moved.is_empty() {
    // Each panel that's referred to is either drawn or in `moved`, in the order of their numbers.
    invariant is_under_way(found, moved, chart, room, part)

    waiting = replace(edit moved, [])
    for at, panel in waiting {
      invariant is_under_way(found, waiting[at..] + moved, chart, room, part)
      invariant are_new(referred_to(found), old count, count)

      caption = panel_caption(part, panel.number, chart.title)
      found.push(figure(caption, panel.body, room, edit count, edit moved))
    }
  }

  found
}

// The chart is drawn, and so are the panels that are referred to so far, but for the last few.
spec fn is_under_way(
  figures: [Figure],
  waiting: [Panel],
  chart: Chart,
  room: Room,
  part: Str,
) -> Bool {
  moved = referred_to(figures)
  1 <= figures.size <= 1 + moved.size
    and moved[figures.size - 1..] == waiting
    and figures[0].caption == chart.title
    and shows(figures[0], chart.body, room)
    and every at in 0..figures.size - 1 {
      shows_panel(figures[at + 1], moved[at], chart.title, room, part)
    }
}

pub fn figures(charts: [Chart], room: Room, part: Str) -> List<Figure> {
  proved require every chart in charts { is_whole(chart.body) }
  claim show_charts(result, charts, room, part)

  var found = List<Figure>(), count = 0
  for at, chart in charts {
    invariant show_charts(found, charts[..at], room, part) and count == found.size - at

    found.append(chart_figures(chart, room, part, edit count))
  }

  found
}
