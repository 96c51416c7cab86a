# Notes

## Open questions about the spec
None.

## Rules that must always hold
1. The blocks fill their parent, with no gaps and no overlaps.
2. Every statement that I wrote appears once, in the order that I wrote it, and inside the branch or
   loop that I indented it under.
3. An empty branch still gets a column that I can see.
4. A part moves to its own panel only when it can't fit at the minimum width.
5. No other choice of column widths gives a shorter chart without cutting more words.
6. Everything is on the paper: no text leaves its box, and no box leaves its page.
7. On the printed page, every box is closed on all four sides, except that a loop's bar joins its
   test, a case's label joins its question, and a cut is dashed.
8. Each panel is drawn once, under the name that refers to it.
9. A character that takes no room never changes how my statements nest.
10. A textbook program gives exactly the same pages as that program written the plain way.
11. A closer never moves a statement into or out of the branch or loop that I indented it under.
12. Without `--narrow-empty`, an empty branch's column is sized like any other.
13. `--narrow-empty` changes nothing in a handout that has no empty branch.
14. A line that begins with `\` is always a step.

## Other rules that a user would notice
These add to SPEC.md and README.md.

### Reading the pseudocode
- The longest keyword wins. A parenthesis does as well as the space beside one, as in `if(x)then`. A
  full-width colon (`：`) counts as a colon, and any Unicode space as a space. Quotes pair up from the
  left.
- A step on its keyword's line is refused in any language. Beyond README.md's examples, that means:
  - after the `then` in an `if` or an `else if`, which ends as a `then` on its own line does, or
    anywhere if its form has no spaces (`もし雨ならば傘を持つ`). A form that's only a word's ending
    (`...면`) counts only at the line's end, and a line that ends as a loop does
    (`もし雨ならば3回繰り返す`) is read as a loop;
  - after a colon in what would be a plain step, if the part before that colon is a whole `if`,
    `else if`, `case` or loop with its test on top, even a Japanese case outside a switch;
  - after an `else`, as in `case else x` and `caso contrario x`, unless steps below make them cases.
    With a comma, `si no, escribir x` is never an `if`. A Japanese else keyword may still begin a
    switch's first case, or the case that has the label of the other cases.
- After an `else if` that's level with an indented `then`, the next `else` or `else if` may also go
  back to the level of the first `if`.
- A `switch` line with nothing indented below it, and no level case straight after it, is a step, as
  in "switch on the light". A loop with nothing below it is an empty loop.
- A bare label can't be `end:`, `begin:`, `then:` or `next:`, or begin as an `else` does, so those need
  `case` before them. Any label, even a bare `otro caso:`, is compared with the word for the other
  cases as a keyword is.
- A heading with nothing indented below it takes the statements up to the next heading, or to a
  closer that ends its chart. A heading that isn't at the margin is a step.
- The lines below a `begin` are outermost statements, so another `begin` may be among them. Such a
  block counts as a statement after a level `repeat` that has no test.
- A named closer may leave out any space between its words, but can't have one inside a word. A form
  that begins with the writer's words, such as `...の間繰り返す`, gives no named closer. Words that
  begin two kinds of block close either. A line that's a whole keyword by itself is never one. Lines
  that are indented below any closer are reported at the closer's line.
- The name after `next` is a run of letters, digits and `_` that doesn't begin with a digit. It has to
  be among the writer's own words in the loop's line, in any case.
- Characters that take no room never change whether a line is refused, or what a keyword file means.
  They're dropped from the start of a line. A question, a case or a keyword file's label keeps those
  that are in or touching its words. A step, a title or a loop's line keeps them all, even one after
  a final colon that isn't drawn.
- A control character or a Unicode line separator inside a line is refused, even in a comment.
- Nesting deeper than 1,000 levels is refused, to protect the stack. Each `else if` is a level.
  A `begin` isn't, but no more than 1,000 of those can be inside each other.

### Drawing
- A decision shows its condition without the keyword, and a loop shows its whole line. A bare `else`
  isn't drawn, and nor is a `repeat` that has a test at its foot. An `else if` is a decision inside
  the no column.
- Whole words come before a shorter chart. Widths are chosen to cut the fewest words first, and then
  to take the fewest rows.
- A word that's wider than its box is cut with no hyphen, which would look like a minus. A single
  character that's too wide, such as a long conjunct in Devanagari, is printed smaller, to fit.
- With `--narrow-empty`, a decision's empty columns together take the least of its width that cuts no
  more words and makes the chart no taller. Where several could use the same spare rows to wrap their
  labels, the outer one has first call, and then the earlier one. A column that holds a decision with
  only empty branches isn't itself empty.
- Outer statements stay, and inner ones move to panels. When branches compete for room, those that
  need least are kept whole, and the leftmost of the others has first call on what's left. A `switch`
  that's split keeps its first cases, and its last column refers to the rest.
- Panels are lettered through the whole handout, and follow the chart that they belong to.
- A chart that's taller than a page is cut between two rows and continued overleaf, and not moved to
  a panel. A chart or a panel is closed across its whole width: by a solid line where it ends, and by
  dashes on both sides of a cut.
- A panel's caption takes its direction as a title does, and the note above a continued chart goes the
  way of its whole title, even if it's cut short. A yes, a no and a reference go by their first letter.

### Saving
- If anything but an old page has the name of a new page, even a folder or a link, nothing is saved.
  Past the last new page, such a thing is left alone.
