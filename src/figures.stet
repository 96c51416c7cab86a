// Turns charts into the rectangles of a handout: each chart, and then its panels.
import ./boxes { Cell, arranged, covers, layers }
import ./chart { Chart, Panel, Statement, is_whole, panels_in, written }
import ./layout
import ./panels { Room, moved_only_for_room, needed }
import ./shape { figure_shape }

// `body` is what the cells show, with a panel in place of each part that moved.
pub type Figure {
  pub readonly caption: Text?,
  pub readonly width: Int,
  pub readonly height: Int,
  pub readonly cells: List<Cell>,
  pub readonly body: ProofOnly<List<Statement>>,
} where height > 0
  // The cells fill one rectangle, with no gap and no overlap.
  claim every x: Int, y: Int { layers(@cells, x, y) == covers(0, 0, @width, @height, x, y) }

  // They show each statement and each empty branch once, in order, inside its own branch or loop.
  claim arranged(@cells, figure_shape(@caption, @body), 0, 0, @width, @height)

// Panels are named A to Z, then AA, AB and so on. `part` is the word for one.
pub fn panel_name(part: Str, number: Int) -> Text {
  var letters = "", left = number
  while left > 0 {
    letters = "{Char(u8('A' + (left - 1) % 26))}{letters}"
    left = (left - 1) / 26
  }

  "{part} {letters}"
}

fn panel_caption(part: Str, number: Int, title: Text?) -> Text {
  name = panel_name(part, number)
  if title is some(text) { "{name} ({text})" } else { name }
}

// With the panels that it refers to, the figure shows just what was written. It's as wide as the
// page, and a part moved out of it only for lack of room.
spec fn shows(figure: Figure, body: [Statement], room: Room) -> Bool {
  written(figure.body) == written(body)
    and figure.width == room.page
    and (needed(body, room.minimum) > room.page or figure.body == body)
    and (not is_whole(body) or moved_only_for_room(figure.body, room.page, room.minimum))
}

// Adds the parts that it moves out to `moved`. `count` is the number of panels so far.
fn figure(
  caption: Text?,
  body: [Statement],
  room: Room,
  edit count: Int,
  edit moved: List<Panel>,
) -> Figure {
  claim result.caption == caption and shows(result, body, room)
  claim moved == old moved + panels_in(result.body)

  fitted = panels.fit(body, room, edit count)
  block = layout.figure_block(caption, fitted, room.minimum, room.page)
  add_panels(fitted, edit moved)
  Figure {
    caption,
    width: block.width,
    height: block.height,
    cells: block.cells(),
    body: proof_only(fitted),
  }
}

fn add_panels(body: [Statement], edit moved: List<Panel>) {
  claim moved == old moved + panels_in(body)

  for at, statement in body {
    invariant moved == old moved + panels_in(body[..at])

    match statement {
      :step(_) => {}
      :repetition(repetition) => add_panels(repetition.body, edit moved)
      :decision(decision) => for index, branch in decision.branches {
        invariant moved
          == old moved
            + panels_in(body[..at])
            + decision.branches[..index].flat_map(done => panels_in(done.body))

        add_panels(branch.body, edit moved)
      }
      :panel(panel) => moved.push(panel)
    }
  }
}

// A panel's statements are dropped once it's drawn. Otherwise a long chain of panels would hold a
// copy of its whole tail in every link.
fn chart_figures(chart: Chart, room: Room, part: Str, edit count: Int) -> List<Figure> {
  var moved = List<Panel>()
  var found: List<Figure> = [figure(chart.title, chart.body, room, edit count, edit moved)]
  while not moved.is_empty() {
    waiting = replace(edit moved, [])
    for panel in waiting {
      caption = panel_caption(part, panel.number, chart.title)
      found.push(figure(caption, panel.body, room, edit count, edit moved))
    }
  }

  found
}

pub fn figures(charts: [Chart], room: Room, part: Str) -> List<Figure> {
  var found = List<Figure>(), count = 0
  for chart in charts { found.append(chart_figures(chart, room, part, edit count)) }
  found
}
