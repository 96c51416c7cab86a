// Turns charts into the rectangles of a handout: each chart, and then its panels.
import ./boxes { Cell, arranged, covers, layers }
import ./chart { Chart, Panel, Statement, written }
import ./layout
import ./panels { Room }
import ./shape { figure_shape }

// `body` is what the cells show, with a panel in place of each part that moved.
pub data Figure {
  caption: Text?,
  width: Int,
  height: Int,
  cells: List<Cell>,
  body: ProofOnly<List<Statement>>,
} where height > 0

// Panels are named A to Z, then AA, AB and so on. `part` is the word for one.
pub fn panel_name(part: Str, number: Int) -> Text {
  var letters = "", left = number
  while left > 0 {
    letters = "{Char(u8('A' + (left - 1) % 26))}{letters}"
    left = (left - 1) / 26
  }

  "{part} {letters}"
}

// `count` is the number of panels so far.
fn figure(caption: Text?, body: [Statement], room: Room, edit count: Int) -> Figure {
  // The cells fill one rectangle as wide as the page, with no gap and no overlap.
  claim result.width == room.page
  claim every x: Int, y: Int {
    layers(result.cells, x, y) == covers(0, 0, room.page, result.height, x, y)
  }

  // With the panels that they point to, they show each statement and each empty branch once, in
  // order, and inside its own branch or loop.
  claim written(result.body) == written(body)
  claim arranged(result.cells, figure_shape(caption, result.body), 0, 0, room.page, result.height)

  fitted = panels.fit(body, room, edit count)
  block = layout.figure_block(caption, fitted, room.minimum, room.page)
  Figure {
    caption,
    width: block.width,
    height: block.height,
    cells: block.cells(),
    body: proof_only(fitted),
  }
}

// Leaves only each panel's number behind. If a reference kept its statements, a long chain of
// panels would hold a copy of its whole tail in every link.
fn take_panels(edit figure: Figure) -> List<Panel> {
  var taken = List<Panel>()
  for edit cell in figure.cells {
    if edit cell.content is :reference(panel) {
      taken.push(Panel { number: panel.number, body: replace(edit panel.body, []) })
    }
  }

  taken
}

pub fn figures(charts: [Chart], room: Room, part: Str) -> List<Figure> {
  var found = List<Figure>(), count = 0
  for chart in charts {
    var next = found.size
    found.push(figure(chart.title, chart.body, room, edit count))
    while next < found.size {
      moved = take_panels(edit found[next])
      for panel in moved {
        name = panel_name(part, panel.number)
        caption = if chart.title is some(title) { "{name} ({title})" } else { name }
        found.push(figure(caption, panel.body, room, edit count))
      }

      next += 1
    }
  }

  found
}
