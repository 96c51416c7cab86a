// Makes a handout's pages from its charts.
import unicode
import ./chart { Chart, is_whole }
import ./draw
import ./figures { Figure }
import ./keywords { Labels }
import ./marks { Label, Mark, text_width }
import ./pages
import ./panels { Room }
import ./sheet { Sheet }
import ./svg

// Notes in the margin have one size, since the margin doesn't grow with the font. In points.
const note_size = 9
const note_above = 6.0
const note_below = 17.0

// Returns each page as an SVG file.
pub fn render(charts: [Chart], labels: Labels, sheet: Sheet, room: Room) -> List<Text> {
  proved require every chart in charts { is_whole(chart.body) }

  drawn = figures.figures(charts, room, labels.part)
  by_page = pages.paginate(drawn, sheet.rows()).chunks_by(slice => slice.page)
  var files = List<Text>()
  for index, slices in by_page {
    var marks = slices.flat_map(slice => draw.draw(drawn[slice.figure], slice, labels))
    if slices[0].first > 0 { marks.push(continuation(drawn[slices[0].figure], sheet)) }
    if by_page.size > 1 { marks.push(page_number(index + 1, by_page.size, sheet)) }
    files.push(svg.page(marks, sheet))
  }

  files
}

// Says, above the page, which figure goes on there. It goes the way of the whole caption, even if
// it's cut short.
fn continuation(figure: Figure, sheet: Sheet) -> Mark {
  whole = if figure.caption is some(caption) { "… {caption}" } else { "…" }
  scale = F64(note_size) / F64(sheet.font_size)
  text = unicode.truncate(whole, sheet.characters() * sheet.font_size / note_size)
  is_right_to_left = figure.has_right_to_left_caption()
  left = if is_right_to_left { F64(sheet.characters()) - text_width(text) * scale } else { 0.0 }
  :label(Label { text, left, baseline: -note_above / sheet.row_height(), scale, is_right_to_left })
}

fn page_number(number: Int, count: Int, sheet: Sheet) -> Mark {
  text = "{number} / {count}"
  scale = F64(note_size) / F64(sheet.font_size)
  left = (F64(sheet.characters()) - text_width(text) * scale) / 2.0
  :label(Label { text, left, baseline: F64(sheet.rows()) + note_below / sheet.row_height(), scale })
}
