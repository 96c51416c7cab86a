# Notes

## Open questions about the spec
None.

## Rules that must always hold
1. The blocks fill their parent, with no gaps and no overlaps.
2. Every statement that I wrote appears once, in the order that I wrote it, and inside the branch or
   loop that I indented it under.
3. An empty branch still gets a column that I can see.
4. A part moves to its own panel only when it can't fit at the minimum width.
5. No other choice of column widths gives a shorter chart without cutting more words.
6. Everything is on the paper: no text leaves its box, and no box leaves its page.
7. On the printed page, every box is closed on all four sides, except that a loop's bar joins its
   test, a case's label joins its question, and a cut is dashed.
8. Each panel is drawn once, under the name that refers to it.
9. A character that takes no room never changes how my statements nest.
10. A textbook program gives exactly the same pages as that program written the plain way.
11. A closer never moves a statement into or out of the branch or loop that I indented it under.
12. Without `--narrow-empty`, an empty branch's column is sized like any other.
13. `--narrow-empty` changes nothing in a handout that has no empty branch.
14. A line that begins with `\` is always a step.

## Other rules that a user would notice
- The minimum width is the least room for text in a column, empty or not. It's 12 characters unless
  `--min-width` says otherwise. With `--narrow-empty`, an empty branch's minimum is 5 from side to
  side, also in deciding what moves to a panel and how many cases a `switch` keeps.
- With `--narrow-empty`, a decision's empty columns together take the least of its width that cuts no
  more words and makes the chart no taller. Where several could use the same spare rows to wrap their
  labels, the outer one has first call, and then the earlier one. A case's label isn't cut just to
  reach 5 characters.
- If all of a decision's branches are empty, they share its whole width, even with `--narrow-empty`.
  The column that holds that decision has a statement, so it isn't narrowed.
- Whole words come before a shorter chart. Widths are chosen to cut the fewest words first, and then
  to take the fewest rows.
- Keywords match without regard to case, repeated spaces or a final colon. The longest one wins. A
  parenthesis does as well as the space beside one, as in `if(x)then`.
- A keyword file replaces only the entries that it names. The rest come from `--language`.
- A named closer may leave out any space between its words, but can't have one inside a word. A form
  that begins with the writer's words, such as `...の間繰り返す`, gives no named closer. Words that
  begin two kinds of block close either. A line that's a whole keyword by itself is never one.
- The name after `next` is a run of letters, digits and `_` that doesn't begin with a digit. It has to
  be among the writer's own words in the loop's line, in any case.
- Lines that are indented below a closer are reported at the closer's line.
- A `begin` at the margin continues a heading's chart even if the heading has lines indented below
  it. The lines below a `begin` are outermost statements too, so another `begin` may be among them.
- After an `else if` that's level with an indented `then`, the next `else` or `else if` may also go
  back to the level of the first `if`.
- Among a switch's cases, `end:`, `begin:`, `then:`, `next:` and a line that begins as an `else` does
  have a keyword, so they need `case` before them to be labels.
- A decision shows its condition without the keyword, and a loop shows its whole line. A bare `else`
  isn't drawn, and nor is a `repeat` that has a test at its foot.
- An `else if` is a decision inside the no column.
- An `if` with no `else`, and a `switch` with none, get an empty column for it, marked with ∅.
- A `begin` with lines below it counts as a statement after a `repeat` that has no test, if it's level
  with that loop. So does a heading that isn't at the margin.
- A `switch` line with nothing indented below it, and no level case straight after it, is a step, as
  in "switch on the light". So is a heading that isn't at the margin. A loop with nothing below it is
  an empty loop.
- A heading with nothing indented below it takes the statements up to the next heading, or to a
  closer that ends its chart.
- An `if` or an `else if` whose `then` has more text after it is refused, whatever is below, since a
  branch's steps need their own lines. A `then` ends at a space, a comma, a colon, `(` or `"`, or
  anywhere if its form has no spaces, as in `もし雨ならば傘を持つ`. A form that's only a word's ending,
  such as `...면`, counts only at the line's end. A line that ends as a loop does, such as
  `もし雨ならば3回繰り返す`, is read as a loop.
- With a comma, the Spanish `si no, escribir x` is never an `if`, whatever is below it.
- `case else x` and `caso contrario x` are refused as an `else` with its step, unless they have steps
  below them. Then they're cases.
- A case's label is compared with the word for the other cases as a keyword is, and a bare label such
  as `otro caso:` counts too. Such a case is the `else` even if it begins with a Japanese else keyword.
- No `else` can come first in a switch, so its first case may begin with a Japanese else keyword.
- An `if`, an `else if`, a `case` or a loop with its test on top is refused, in any language, if
  nothing is indented below it and it has a colon, a space and more text, as in `case 1: print x`.
- A `then` or a colon between a pair of straight double quotes doesn't count. Quotes pair up from the
  left.
- A line that would be a plain step is refused if its part before any colon outside quotes is a whole
  `if`, `else if`, `case` or loop with its test on top, and text follows that colon. That's so
  wherever it stands, as for a Japanese case outside a switch.
- A full-width colon (`：`) counts as a colon, and any Unicode space as a space.
- Characters that take no room, such as direction marks, never change what a line is or whether it's
  refused, in the pseudocode or a keyword file. They're dropped from the start of a line. A question,
  a case or a keyword file's label keeps those that are in or touching its words. A step, a title or
  a loop's line keeps them all, even one after a final colon that isn't drawn.
- A control character or a Unicode line separator inside a line is refused, even in a comment.
- Nesting deeper than 1,000 levels is refused, to protect the stack. Each `else if` is a level.
  A `begin` isn't, but no more than 1,000 of those can be inside each other.
- Outer statements stay, and inner ones move to panels. When branches compete for room, those that
  need least are kept whole, and the leftmost of the others has first call on what's left.
- A `switch` with more cases than a page has columns keeps its first cases, and its last column
  refers to a panel with the rest.
- Panels are lettered through the whole handout, and follow the chart that they belong to.
- A chart that's taller than a page is cut between two rows and continued overleaf, and not moved to
  a panel. One that fits on a page is never cut.
- A chart or a panel is closed across its whole width: by a solid line where it ends, and by dashes
  on both sides of a cut.
- A word that's wider than its box is cut with no hyphen, which would look like a minus.
- A single character that's wider than its box, such as a long conjunct in Devanagari, is printed
  smaller, to fit.
- A panel's caption is set as a title is, and the note above a continued chart goes the way of its
  whole title, even if it's cut short. A yes, a no and a reference go by their first letter alone.
- Saving replaces this program's earlier pages in the folder, and removes those past the new last
  page. If anything else has the name of a new page, even a folder or a link, nothing is saved, and
  the exit code is 2. Past the last page, such a thing is left alone.
- Saving needn't be all or nothing. Pages are replaced one at a time, so a full disk or a kill leaves
  some new pages and some old ones, until the command is run again.
