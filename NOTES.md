# Notes

## Open questions about the spec
- **What is "the minimum width"?** Here it's the least room for text in a column, empty or not. It's
  12 characters unless `--min-width` says otherwise.
- **What if a chart is taller than a page?** The spec lets only width move a part to a panel, so a
  tall chart is cut between two rows and goes on overleaf.
- **Is a shorter chart worth a word cut in two?** Here it isn't. Widths are chosen to cut the fewest
  words first, and then to take the fewest rows.

## Rules that must always hold
1. The blocks fill their parent, with no gaps and no overlaps.
2. Every statement that I wrote appears once, in the order that I wrote it.
3. An empty branch still gets a column that I can see.
4. A part moves to its own panel only when it can't fit at the minimum width.
5. No other choice of column widths gives a shorter chart without cutting more words.
6. Everything is on the paper: no text leaves its box, and no box leaves its page.
