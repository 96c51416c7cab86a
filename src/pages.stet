// Puts figures on pages. A figure is cut only if it's taller than a page.
import ./figures { Figure }

// Rows `first..end` of a figure, drawn from row `top` of a page. All are counted from 0.
pub data Slice { figure: Int, first: Int, end: Int, page: Int, top: Int }

// The blank rows between two figures.
const gap = 1

// A cut through a text is worse than one that crosses every column of a page.
const through_text = 1000

// Rates each boundary between two rows by how much a cut there would disturb a reader.
fn cut_penalties(figure: Figure) -> List<Int> {
  claim result.size == figure.height + 1

  var penalties = List.filled(figure.height + 1, 0)
  for cell in figure.cells {
    top = cell.area.y
    for row in top + 1..top + cell.area.height { penalties[row] += 1 }

    // A heading stays with what's below it, and a loop's closing test with what's above.
    (first, last) = match cell.content {
      :step(words) => (top + 1, top + words.lines.size - 1)
      :loop_test(words, :after) => (top, top + words.lines.size - 1)
      :caption(_) | :loop_test(_, :before) | :question(_, _) | :more_cases(_) | :case_label(_) =>
        (top + 1, top + cell.area.height)
      :empty_body | :empty_branch | :loop_bar(_) | :reference(_) => continue
    }

    for row in first..last + 1 { penalties[row] += through_text }
  }

  penalties
}

// Returns where to end a slice that can reach `limit`. It gives up at most `slack` rows for a
// cleaner cut.
fn best_cut(penalties: [Int], limit: Int, slack: Size) -> Int {
  claim limit - slack <= result <= limit

  var best = limit
  for row in reverse limit - slack..limit {
    if penalties[row] < penalties[best] { best = row }
  }

  best
}

// `next` takes up just where `slice` left off, further down the same page or on the following one.
spec fn follows(slice: Slice, next: Slice, figures: [Figure]) -> Bool {
  goes_on = next.figure == slice.figure and next.first == slice.end
  starts = next.figure == slice.figure + 1 and next.first == 0 and ends_figure(slice, figures)
  is_below = next.page == slice.page and next.top > slice.top + slice.end - slice.first
  (goes_on or starts) and (is_below or next.page == slice.page + 1)
}

spec fn ends_figure(slice: Slice, figures: [Figure]) -> Bool {
  0 <= slice.figure < figures.size and slice.end == figures[slice.figure].height
}

spec fn is_on_page(slice: Slice, rows: Int) -> Bool {
  slice.first < slice.end and slice.top >= 0 and slice.top + slice.end - slice.first <= rows
}

spec fn is_whole_if_it_fits(slice: Slice, figures: [Figure], rows: Int) -> Bool {
  0 <= slice.figure < figures.size
    and (figures[slice.figure].height > rows or (slice.first == 0 and ends_figure(slice, figures)))
}

// The slices run without a break from the start of the first figure to row `row` of `figure`.
spec fn reach(slices: [Slice], figure: Int, row: Int, figures: [Figure]) -> Bool {
  if slices.size == 0 { return figure == 0 and row == 0 }
  last = slices[slices.size - 1]
  slices[0].figure == 0
    and slices[0].first == 0
    and slices[0].page == 0
    and (every at in 1..slices.size { follows(slices[at - 1], slices[at], figures) })
    and if row == 0 {
      last.figure == figure - 1 and ends_figure(last, figures)
    } else {
      last.figure == figure and last.end == row
    }
}

pub fn paginate(figures: [Figure], rows: Int) -> List<Slice> {
  require rows > 0

  // Every row of every figure is on a page once, in order, and no two slices overlap.
  claim reach(result, figures.size, 0, figures)
  claim every slice in result { is_on_page(slice, rows) }

  // Only a figure that's taller than a page is cut.
  claim every slice in result { is_whole_if_it_fits(slice, figures, rows) }

  var slices = List<Slice>()
  for index, figure in figures {
    penalties = cut_penalties(figure)
    var first = 0
    loop {
      invariant 0 <= first < figure.height and reach(slices, index, first, figures)
      invariant every slice in slices { is_on_page(slice, rows) }
      invariant first == 0 or figure.height > rows
      invariant every slice in slices { is_whole_if_it_fits(slice, figures, rows) }

      (page, top) = next_place(slices, first, figure.height, rows)
      free = rows - top
      end = if figure.height - first <= free {
        figure.height
      } else {
        best_cut(penalties, first + free, free / 4)
      }

      slices.push(Slice { figure: index, first, end, page, top })
      if end == figure.height { break }
      first = end
    }
  }

  slices
}

// Returns the page and the row for a slice that begins at row `first` of a figure. A figure shares
// a page if it fits there whole, or if it has to be cut anyway and a third of the page is free.
fn next_place(slices: [Slice], first: Int, height: Int, rows: Int) -> (Int, Int) {
  last = slices.last() else return (0, 0)
  top = last.top + last.end - last.first + gap
  free = rows - top
  shares = first == 0 and (height <= free or (height > rows and 3 * free >= rows))
  if shares { (last.page, top) } else { (last.page + 1, 0) }
}
