# Reviews

## 2027-01-08, at 3ce0777

Three bugs, all in reading the pseudocode. Each gives a wrong chart, with exit code 0 and no warning.

Tried, on the built program:
- About 90 handwritten programs in five languages: textbook forms, closers, one-line branches, steps
  that look like keywords, and odd characters. Three pages were looked at in a browser.
- 3,000 random handouts, most with `--narrow-empty`, read back from the SVG and compared with a
  separate model. On the 2,921 of one page, no line ran through a text, and there were panels just when
  the chart couldn't fit. The 2,761 with no panel had the fewest cut words, and then the fewest rows.
- Saving beside links, a pipe, a folder, an empty file and a renamed page, through a linked folder,
  and three times at once. Input that's cut inside a character, and the program piped into itself.
- 200,000 steps, 10,000 cases, 1,000 nested ifs and a line of 1.5 MB. None took over 5 seconds.

### Bugs

**1. A `then` and an `else` with their steps beside them are both drawn in the yes column.**

    IF mark >= 50
        THEN OUTPUT "pass"
        ELSE OUTPUT "fail"
    ENDIF

- Right: exit code 1, with the message that a branch's steps go on their own lines. This is a common
  textbook layout, and README.md says of those that "one-line branches are still refused".
- Got: the yes column has the steps `THEN OUTPUT "pass"` and `ELSE OUTPUT "fail"`, and the no column
  has ∅. So the chart says that a pass prints both, and a fail prints nothing.
- With the `THEN` and `ELSE` lines level with the `IF`, and no `ENDIF`, both columns have ∅, and both
  lines are steps after the decision.
- It's the same after an `else if`, and with `dann`/`sonst`, `alors`/`sinon` and `entonces`/`sino`.
  `si no escribir y` there becomes a new decision, "no escribir y", inside the yes column.
- The test "any other then is a step" expects a lone `then a` below an `if` to be a step, and the
  textbook ticket said "Elsewhere, `then` is read as today". So that half may be deliberate.

**2. A Japanese else with its step on the same line is drawn after the decision.** With
`--keywords keywords/ja.txt`:

    もし雨ならば
        傘を持つ
    そうでなければ帽子をかぶる

- Right: line 3 is refused. README.md refuses `else print x` after a decision, and this is that line
  in a language without spaces. `もし雨ならば傘を持つ` has to be refused too, by NOTES.md.
- Got: the no column has ∅, and line 3 is a step across the whole chart, so it follows both branches.
  The same happens after a switch's level cases. With `、` after the keyword, it is refused.

**3. A one-line `while` isn't refused after a `repeat`.** This one is rare.

    repeat
        read n
    while n > 0: n = n - 1

- Right: line 3 is refused. README.md gives this very line as refused if nothing is indented below it.
- Got: one loop, whose test at the foot reads `while n > 0: n = n - 1`.

### For the owner to decide

These follow from README.md or NOTES.md, but could hurt a user. Each was seen.
- **A page that was edited by hand is replaced without warning** by the next save to its folder, if
  it still begins as it did. A copy named page-100.svg is removed. One named lesson1.svg is kept.
- **`DO`, a body and `LOOP UNTIL n = 0` is drawn as an endless loop,** with its test as a step after it.
- **`case 1:` straight above `case 2:` gets ∅.** In a textbook that follows C, it shares case 2's steps.
- **`while n > 0 do n = n - 1` and `if x > 0:print x`** have the step drawn as part of the test, over ∅.
- **A line that was meant as a step can vanish.** `next song` after `for each song in list` is a
  closer, and `#items = 0` is a comment.
- **`--narrow-empty` can leave an empty case as the widest column.** An empty `case Saturday, Sunday,
  or any public holiday in the year`, beside an `else` with one short step, takes 52 of the 85
  characters with the option or without it, to save a row.
- **`--narrow-empty` can cut a word that was whole without it.** A switch with six one-step cases and
  no `else` then stays in one piece, and its last label reads `other`, `wise`.

## 2027-01-08, second review, at ec730ab

One bug, in right-to-left text. The code hasn't changed since the review above, so its bugs stand.

Tried, on the built program, where that review didn't look:
- 1,836 random handouts, on both papers, both ways up, at 6 to 36 points. Of those, 1,695 had several
  pages and 1,675 had panels. Read back from the SVG, each statement was there once, each reference
  had one panel, and no text left the paper, overlapped another or had a line through it.
- Keyword files in Hebrew, Arabic, Korean, Chinese, Turkish, Greek, Russian and Portuguese, and about
  60 handwritten programs. Pages with cuts, panels, Hebrew and Arabic were looked at in a browser.
- 129,470 different characters, one to a step. Every page was valid XML, and each character came back,
  but for the noncharacters U+FFFE and U+FFFF.
- Ways to spell `--out` and `--keywords`, names that aren't UTF-8, a page with a hard link, a full
  output device, and a save that was killed and then run again.
- The widest page with `--min-width 4`: 998 `else if`s, 3,000 cases, a tree of 4,095 decisions, and
  lines full of direction marks. None took over 2 seconds.

### Bugs

**1. An Arabic or Hebrew condition that begins with a Latin variable is drawn backwards.** With a
keyword file of these two lines:

    if = إذا كان ...
    while = طالما ...

this says "if x is greater than y, print x", and then "while x is greater than y, print x":

    إذا كان x أكبر من y
        اطبع x
    طالما x أكبر من y
        اطبع x

- Right: the question is set from the right, with x at its right end, as in the line that she wrote.
  NOTES.md says that "right-to-left text is set from the right".
- Got: exit code 0, and the question has `direction="ltr"`. In Chromium x is at its left end and y at
  its right, so a student reads "y is greater than x", over a yes column that prints x. The loop just
  below has the same condition the right way round.
- It's the same in Hebrew, with `אם a גדול מ-b`. A right-to-left mark (U+200F) before the variable
  doesn't help.
- A step that begins with a variable is turned round too, even after that mark. `a מקבל את b`
  ("a gets b") has b at its right end, and so reads "b gets a".

### For the owner to decide

These follow from README.md or NOTES.md, or could be wanted, but could hurt a user. Each was seen,
with exit code 0.
- **A Spanish else with a remark becomes a new decision.** `si no // es impar`, with steps below it,
  is drawn after the first decision, with the question "no // es impar". So is `si no (x es impar)`.
  The English `else # small` is refused.
- **A main program can be drawn inside the procedure above it.** After `procedure Greet` and its
  indented steps, with no closer, a `begin` at the margin continues that chart. If the main program
  calls Greet, the chart shows Greet calling itself.
- **A switch can get two columns for its other cases.** `case otherwise`, or the Japanese
  `その他の場合`, is an ordinary case, so a second column with the same label and ∅ is added beside it.
  The Spanish `caso contrario` gets the extra column too.
- **A loop whose steps aren't indented is drawn empty, even with its closer.** `for i = 1 to 3`,
  `print i` and `next i`, all level, give ∅ and then two steps. An `if` with `endif` is refused.
- **A French `répéter` is endless if its test is `jusqu'au mur` or `JUSQU'A n = 0`,** and the test is a
  step after it.
- **The Japanese step `手続きを行う` ("do the paperwork") at the margin starts a new chart,** as its
  title.
- **A Korean word is cut though it would fit on the next line,** as 그리고 is into 그 and 리고. So is a
  number in full-width digits, such as １２３４５６.
