# structogram

Draws indented pseudocode as a structogram (a Nassi-Shneiderman chart) on printable SVG pages. Steps
stack, decisions split a box into columns, and loops wrap around their contents. It compares the
possible column widths to keep each chart short, and moves parts that are too deep to named panels.

    stet build    # writes tmp/main
    tmp/main examples/guess.txt > tmp/guess.svg
    tmp/main examples/noten.txt --language de --font-size 12 --out tmp/noten
    tmp/main examples/kasa.txt --keywords keywords/ja.txt --paper letter --out tmp/kasa

`--out` saves page-001.svg and so on in a folder. Without it, the handout goes to standard output,
and has to be one page. `--help` lists the other options. The exit code is 1 for a mistake in the
input, 2 for a wrong option or a file that can't be read, and 3 if the pages couldn't be written.

## Writing the pseudocode

    algorithm Count down
        read n
        while n > 0
            if n is even
                print n
            n = n - 1

A block ends where its indentation does, so there's no `end if`. Files are UTF-8.

| Write | To get |
|-|-|
| `if …`, then any `else if …`, then `else` | a decision, with yes on the left |
| `switch …`, and indented below it each `case …`, then `else` | a column for each case |
| `while …`, `for …`, `repeat … times` | a loop with its test on top |
| `repeat`, its body, then `until …` or `while …` | a loop with its test at the foot |
| `algorithm …`, `procedure …`, `function …` | a new chart with that title |
| a line that begins with `#` or `//` | a comment, which isn't drawn |
| any other line, or one that begins with `\` | a step |

The steps of a branch or a loop go on their own lines, indented below it. `if x then print x` is
refused, and so are `case 1: print x` and `while n > 0: n = n - 1` with nothing indented below them.
A colon marks a step only if a space and more text follow it, and it isn't between a pair of straight
double quotes, so `case 10:30` and `case "a: b"` are fine. With no `then` or colon to mark it, a step
on the same line can't be told from the test, and is drawn as part of it. If a keyword has to end its
line, then a line that goes on after it, such as `repeat 3 times: print x`, is one plain step.

`--language` chooses English (`en`), German (`de`), Spanish (`es`) or French (`fr`) keywords, which
are listed in [keywords/](keywords). For another language, translate a copy of
[keywords/en.txt](keywords/en.txt) and pass it with `--keywords`. A keyword may stand before the
writer's words, after them or both, as in `if = eğer ... ise`.

## What's proved and what's tested

Proved, for any statements that get drawn:
- The boxes of a chart or a panel fill one rectangle as wide as the page's text area, with no gap
  and no overlap. So do the boxes inside each of its blocks.
- Those boxes, with the parts that they refer to, hold each statement once and in its written order.
  Each empty branch has a box of its own, with some width and some height.
- Every row of every chart and panel is given one place on a page, in order, within the page's rows.
- A chart that fits the page at the minimum width stays whole, with nothing moved to a panel.
- A file is removed only after it was seen to begin as this program's pages do.

Checked on every run: no column is narrower than the minimum.

Only tested:
- Reading the pseudocode and the keywords, wrapping text, naming and listing the panels, and turning
  boxes into SVG, including that every box is closed and that no line runs through a text.
- That the widths are the best ones, against a model that tries every split.
- That in a chart which doesn't fit, what stays does fit, and no part that moved would have.
