# Reviews

## 2027-01-08, at 3ce0777

Three bugs, all in reading the pseudocode. Each gives a wrong chart, with exit code 0 and no warning.

Tried, on the built program:
- About 90 handwritten programs in five languages: textbook forms, closers, one-line branches, steps
  that look like keywords, and odd characters. Three pages were looked at in a browser.
- 3,000 random handouts, most with `--narrow-empty`, read back from the SVG and compared with a
  separate model. On the 2,921 of one page, no line ran through a text, and there were panels just when
  the chart couldn't fit. The 2,761 with no panel had the fewest cut words, and then the fewest rows.
- Saving beside links, a pipe, a folder, an empty file and a renamed page, through a linked folder,
  and three times at once. Input that's cut inside a character, and the program piped into itself.
- 200,000 steps, 10,000 cases, 1,000 nested ifs and a line of 1.5 MB. None took over 5 seconds.

### Bugs

**1. A `then` and an `else` with their steps beside them are both drawn in the yes column.**

    IF mark >= 50
        THEN OUTPUT "pass"
        ELSE OUTPUT "fail"
    ENDIF

- Right: exit code 1, with the message that a branch's steps go on their own lines. This is a common
  textbook layout, and README.md says of those that "one-line branches are still refused".
- Got: the yes column has the steps `THEN OUTPUT "pass"` and `ELSE OUTPUT "fail"`, and the no column
  has ∅. So the chart says that a pass prints both, and a fail prints nothing.
- With the `THEN` and `ELSE` lines level with the `IF`, and no `ENDIF`, both columns have ∅, and both
  lines are steps after the decision.
- It's the same after an `else if`, and with `dann`/`sonst`, `alors`/`sinon` and `entonces`/`sino`.
  `si no escribir y` there becomes a new decision, "no escribir y", inside the yes column.
- The test "any other then is a step" expects a lone `then a` below an `if` to be a step, and the
  textbook ticket said "Elsewhere, `then` is read as today". So that half may be deliberate.

**2. A Japanese else with its step on the same line is drawn after the decision.** With
`--keywords keywords/ja.txt`:

    もし雨ならば
        傘を持つ
    そうでなければ帽子をかぶる

- Right: line 3 is refused. README.md refuses `else print x` after a decision, and this is that line
  in a language without spaces. `もし雨ならば傘を持つ` has to be refused too, by NOTES.md.
- Got: the no column has ∅, and line 3 is a step across the whole chart, so it follows both branches.
  The same happens after a switch's level cases. With `、` after the keyword, it is refused.

**3. A one-line `while` isn't refused after a `repeat`.** This one is rare.

    repeat
        read n
    while n > 0: n = n - 1

- Right: line 3 is refused. README.md gives this very line as refused if nothing is indented below it.
- Got: one loop, whose test at the foot reads `while n > 0: n = n - 1`.

### For the owner to decide

These follow from README.md or NOTES.md, but could hurt a user. Each was seen.
- **A page that was edited by hand is replaced without warning** by the next save to its folder, if
  it still begins as it did. A copy named page-100.svg is removed. One named lesson1.svg is kept.
- **`DO`, a body and `LOOP UNTIL n = 0` is drawn as an endless loop,** with its test as a step after it.
- **`case 1:` straight above `case 2:` gets ∅.** In a textbook that follows C, it shares case 2's steps.
- **`while n > 0 do n = n - 1` and `if x > 0:print x`** have the step drawn as part of the test, over ∅.
- **A line that was meant as a step can vanish.** `next song` after `for each song in list` is a
  closer, and `#items = 0` is a comment.
- **`--narrow-empty` can leave an empty case as the widest column.** An empty `case Saturday, Sunday,
  or any public holiday in the year`, beside an `else` with one short step, takes 52 of the 85
  characters with the option or without it, to save a row.
- **`--narrow-empty` can cut a word that was whole without it.** A switch with six one-step cases and
  no `else` then stays in one piece, and its last label reads `other`, `wise`.
