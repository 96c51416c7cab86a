# structogram

This program is for teachers who want handouts that show how statements nest. You write indented
pseudocode, with keywords in your students' own language, and it draws a structogram (a
Nassi-Shneiderman chart) on printable SVG pages. Steps stack, decisions split a box into columns, and
loops wrap around their contents. It chooses column widths that keep each chart short, and moves parts
that are too deep to named panels. It never runs the pseudocode.

## Your first page

The file [examples/countdown.txt](examples/countdown.txt) holds this pseudocode:

    algorithm Count down
        read n
        while n > 0
            if n is even
                print n
            n = n - 1

Run these two commands in the project's folder. The first builds the program as tmp/main, and you only
need it once. The second draws the page.

    stet build
    tmp/main examples/countdown.txt > tmp/countdown.svg

Open tmp/countdown.svg in a web browser to see it or print it. Below the title is the step `read n`,
and then a loop that holds a decision and a step. The decision has `print n` in its yes column, and
the sign ∅ in its no column, which is empty.

## Writing the pseudocode

Write one statement on each line, and save the file as UTF-8 text. Indent the steps of a branch or a
loop below it, on lines of their own. A block ends where its indentation does, so it needs no `end if`,
though you may write closers like that one [as textbooks do](#as-textbooks-write-it).

| Write | To get |
|-|-|
| `if …`, then any `else if …`, then `else` | a decision, with yes on the left |
| `switch …`, and indented below it each `case …`, then `else` | a column for each case |
| `while …`, `for …`, `repeat … times` | a loop with its test on top |
| `repeat`, its body, then `until …` or `while …` | a loop with its test at the foot |
| `repeat forever`, or `repeat`, its body, then `end` | an endless loop |
| `algorithm …`, `procedure …`, `function …` | a new chart with that title |
| a line that begins with `#` or `//` | a comment, which isn't drawn |
| any other line, or one that begins with `\` | a step |

Capitals, repeated spaces and a final colon make no difference to a keyword. An `if` or a `switch`
with no `else` gets an empty column for it. If the program can't read a line, it draws nothing, and
tells you the line's number and what's wrong.

## Choosing your language

The keywords are English unless you choose German (`de`), Spanish (`es`) or French (`fr`) with
`--language`. Each language's keywords are listed in [keywords/](keywords).

    tmp/main examples/noten.txt --language de > tmp/noten.svg

For another language, translate a copy of [keywords/en.txt](keywords/en.txt) and pass it with
`--keywords`. Any entry that your file leaves out comes from `--language`. A keyword may stand before
the writer's words, after them or both, as in `if = eğer ... ise`. This example is in Japanese:

    tmp/main examples/kasa.txt --keywords keywords/ja.txt > tmp/kasa.svg

## Saving pages and choosing their size

A handout of more than one page needs `--out`, which saves page-001.svg and so on in a folder. Without
it, the handout goes to standard output, and has to be one page.

    tmp/main examples/guess.txt --font-size 20 --out tmp/guess

**Saving replaces an old page in that folder even if you have edited it,** and removes any old pages
past the new last one. To keep a page, give it a name such as lesson1.svg first.

| Option | What it does |
|-|-|
| `--paper letter` | It uses US Letter paper in place of A4. |
| `--landscape` | It turns the paper on its side. |
| `--font-size 12` | It sets the size of the text, from 6 to 36 points. The usual size is 10. |
| `--min-width 20` | It sets the fewest characters that a column has room for. The usual number is 12. |
| `--narrow-empty` | It draws each empty branch as [a thin strip](#narrow-empty-columns). |
| `--help` | It lists all the options. |

The exit code is 1 for a mistake in the input, 2 for a wrong option or a file that can't be read or is
in a page's way, and 3 if the pages couldn't be written. After a 3, or a save that was stopped, the
folder may hold both new pages and old ones until you run the command again.

## What to watch for

The program gives no warning about these, so look for them on the page.
- `case 1:` straight above `case 2:` is an empty case, and doesn't share its steps. To share them,
  write `case 1, 2:`.
- A comment needs a line of its own, since a `#` or a `//` later in a line is ordinary text. Any line
  that begins with one is a comment, even `#items = 0`.
- `next song` after the loop `for each song` is that loop's closer, and isn't drawn. A line at the
  margin that begins like a heading, such as `function keys are off`, is one, and starts a new chart.
  A `\` at the start makes either line a step.
- A `begin` at the margin continues a procedure above it that has no closer. Write `end procedure`
  first if the `begin` starts your main program.
- Korean words and full-width numbers may be broken where a line ends.

## What's proved and what's tested

A proved rule is one that the compiler has shown to hold for every input. A tested one has been tried
on examples and on generated inputs. In short, the arrangement of the boxes is proved, and so is which
files a save may replace. Reading your pseudocode, choosing the best widths and drawing the SVG are
only tested. `stet prove --thorough` checks the proofs, and `stet test --thorough --scripts` runs the
tests.

The proofs begin with the tree of statements that the parser gives, and end with boxes, their lines
of text and their rows on the pages. They're about the runs that finish.

These rules are proved for every chart and panel of a handout:
- Its boxes fill one rectangle as wide as the page's text area, with no gap and no overlap. So do
  the boxes inside each of its blocks.
- With the panels that it refers to, it has each statement once, in its written order, and inside
  its own branch or loop. A loop's body is beside its bar, and a decision's branches are in order
  below its question. [src/shape.stet](src/shape.stet) defines that arrangement.
- A box's lines are its text, in order, less only the spaces at their ends. It has a row for each.
- Each empty branch has a box of its own.
- No box but a loop's bar is narrower than the minimum width. With `--narrow-empty`, an empty
  branch's minimum is 5 characters, and only a box with ∅ or a case's label may go down to that.
- If it fits the page with every column at its minimum, nothing moves out of it.
- No part that moved could be put back beside what stayed, even with every column at its minimum
  and all that's nested in that part left out.
- A switch that's split keeps as many cases as fit beside the column that refers to the rest.
- Each reference has one panel, which holds the part that moved, and whose caption begins with that
  reference's name. No two panels have the same name, and no panel is made without a reference.
- Each of its rows is given one place on a page, in order, within the page's rows. It's cut only if
  it's taller than a page.

These rules about saving are proved. Here an old page is any plain file that begins as this
program's pages do, even one that you've edited since.
- Only an old page is ever replaced or removed, unless another program changes the folder during
  the save.
- A save says that something is in its way only if it found something that isn't an old page.

The rest is only tested:
- Generated programs test the reading of the pseudocode and the keywords. They check that each line
  lands in the branch or loop that its indentation gives, and that a tree which is written out reads
  back, the same in the textbook forms as in the plain ones. Others check which lines are refused, and
  that a character that takes no room changes nothing else.
- Generated handouts are read back from their SVG, to check that each line and each reference's name
  is printed in its own box and row, that every box is closed, and that a question's lines lead to its
  columns. Other tests check that no line runs through a text, and which texts are set from the right.
- Tests check where a text breaks, and that its lines fit across their box.
- A model that tries every split checks that the widths are the best ones.
- Tests check that `--narrow-empty` makes each empty column as narrow as it can be, leaves an empty
  loop its minimum, and changes nothing in a handout that has no empty branch.
- Tests check which part moves when several compete for room, and where a tall chart is cut.
- Tests check that a `switch` with no `else` gets an empty branch for it, and that with
  `--narrow-empty` a switch isn't split if all its columns fit.
- Tests check that the options give the page's size and the minimum width.
- Tests check that every new page is saved, that old pages numbered past the last new one go, that a
  page which you've renamed, say to lesson1.svg, stays, and that a refused save changes nothing.
- The command is run on damaged input, and on very long, deep or wide input, to check that it finishes
  without a crash.

## Fine points

You can leave the rest of this page until you need it. [NOTES.md](NOTES.md) has the rarer rules.
- [A step on its keyword's line](#a-step-on-its-keywords-line) says which one-line branches and loops
  are refused.
- [A loop's test at its foot](#a-loops-test-at-its-foot) says when a `repeat` is tested, endless or
  refused.
- [A switch's other cases](#a-switchs-other-cases) says when a case is read as an `else`.
- [As textbooks write it](#as-textbooks-write-it) covers closers, `begin`, `then` and level cases.
- [Narrow empty columns](#narrow-empty-columns) explains `--narrow-empty`.
- [Right-to-left text](#right-to-left-text) says which texts are set from the right.

### A step on its keyword's line

The steps of a branch or a loop go on their own lines, indented below it. So these are refused:
- `if x then print x`, whatever is below it. No `then` counts in a line that ends with one, so
  `if now and then it rains then` is fine.
- `THEN OUTPUT "pass"`, straight after an `if` or an `else if` that lacks a `then`, and level with it
  or indented. The keyword ends at a space, a comma, a colon, `(` or `"`, so `thence go home` is a
  step. One that ends with a Chinese or Japanese character needs none of those. Elsewhere, `then` and
  `then stir` are steps, as they are after `if it boils then`.
- `case 1: print x` and `while n > 0: n = n - 1`, if nothing is indented below them, and that `while`
  isn't at a loop's foot. So is any such `if`, `else if` or `for`. The colon marks a step only if a
  space and more text follow it, so `case 10:30` is fine.
- `repeat 3 times: print x` and `repeat forever:blink`, where a colon and more text follow the keyword
  that ends a test. `do: homework` is a step, and so is any line that begins with `\`.
- `else print x`, `default: print x` and the Spanish `si no escribir x`, after a decision or a case.
- `そうでなければ帽子をかぶる`, wherever an else could stand, and whatever is below it. An else keyword that
  ends with a Chinese or Japanese character needs no space after it, so any line there that begins
  with one and goes on is refused, unless it's an `else if`. Other keywords, even Korean ones, do
  need a space, a comma or a colon, so `elsewhere` is a step.

That Spanish line can't be told from a new decision with an empty branch, so `si no llueve` is refused
there too, unless it has steps below it. `si no llueve entonces` is always a decision.

A `then` or a colon between a pair of straight double quotes doesn't count, as in `case "a: b"`. With
no `then` or colon to mark it, a step on the same line can't be told from the test, and is drawn as
part of it. `repeat 3 times print x` is one plain step.

### A loop's test at its foot

A bare `repeat` or `do` takes as its test a level `until …`, or a level `while …` with nothing indented
below it. That's so even with a colon, so `while key is: q` at a loop's foot is its test, and isn't
refused. No other test is guessed at. If any other statement comes next, level with the loop and with
no closer between, the loop's first line is refused for having no test. So `LOOP UNTIL n = 0`,
`repeat until x` and the French `jusqu'au mur` need rewriting as an `until …`. A loop with no test is
endless if it has a closer, or is last in its block or chart. So a `LOOP UNTIL n = 0` that's indented
with the steps of such a loop is just one more step. `repeat forever` needs no closer.

### A switch's other cases

A case whose label is the word printed for the other cases (`other` in a keyword file), whatever its
capitals, is its switch's `else`. So `case otherwise` and `その他の場合` give the same pages as an `else`,
and are refused where one would be: first in a switch, before another case, or beside another `else`.
They're no `else` for an `if`. Only that word counts, so `case "otherwise"` and `case default` are
ordinary cases. The Spanish `caso contrario` is an `else` keyword, in a switch or after an `if`.

### As textbooks write it

These forms need no option, and give the same pages as the plain ones. Indentation still decides the
nesting, so a branch's or a loop's steps have to be indented, even if it has a closer.

    ALGORITHM Marks
    BEGIN
        FOR i = 1 TO 10
            IF mark[i] >= 50
                THEN
                    OUTPUT "pass"
                ELSE
                    SWITCH tries[i]
                        1, 2:
                            OUTPUT "resit"
                        CASE ELSE
                            OUTPUT "fail"
                    END CASE
            ENDIF
        NEXT i
    END

These are the words that textbooks add.

| Entry in a keyword file | English | German | Spanish | French |
|-|-|-|-|-|
| `end` | end | ende | fin | fin |
| `begin` | begin | beginn, anfang | inicio | début, debut |
| `then` | then | dann | entonces | alors |
| `next` | next | | | |

Those entries are optional, and their forms have no `...`. There are also `elseif`, `elsif`,
`case else`, the top-tested `do while …` and `do until …`, the Spanish headings `funcion …` and
`subproceso …`, and the French `tantque …` and `sinonsi …`. A line that begins with `\` is always a
step, and one-line branches are refused in these forms too.

**Closers** aren't drawn, and are optional, except between a `repeat` with no test and a statement
after it. One stands level with its block's first line, straight after the whole block. An `if` with
all its `else if`s takes one.
- A named closer is `end` and the words that begin an if, a switch, a loop or a heading, with or
  without spaces: `end if`, `ENDWHILE`, `FinSegun`, `FinTantQue`. It closes only that kind, though any
  loop's closer fits any loop, even after a test at its foot. `end case` closes a switch too.
  Anywhere else it's refused, since it closes nothing. With more words, as in `end function f`, it's
  a step.
- `end` alone closes the innermost block that it can. With nothing to close, it's a step.
- `next`, alone or with one name from the loop's line, closes a `for`. Otherwise it's a step. Any
  form of the keyword file's `for` entry counts, so also `repeat 3 times` and `do while …`.
- A closed block takes no further else, case or test, and no lines can be indented below a closer.
- A heading's closer ends its chart, also where the statements are level with the heading.
  Statements after it begin an untitled chart.

**`begin`,** with lines indented below it, may stand at the margin or among a chart's outermost
statements. It isn't drawn, and those lines continue the chart that's open. It takes a heading's
closers, and at the margin its closer ends the chart. It's refused straight after a line that opens a
branch or a loop, and inside one. With nothing below it, it's a step.

**`then`** may have its own line, straight after an `if` or an `else if` that lacks one, and level
with it or indented. The yes branch is what's indented below the `then`. The `else` or `else if` may
be level with either line, and any other line that's level with an indented `then` is refused.

**Cases** and their else may be level with their switch, which then ends at the first level line
that's neither. Among cases that are indented below a switch, a line with no keyword that ends with a
colon, such as `1, 2:`, is a case with that label. `1: print x` is refused there.

### Narrow empty columns

    tmp/main examples/guess.txt --narrow-empty > tmp/guess.svg

With `--narrow-empty`, an empty branch of an `if`, an `else if` or a `switch` is a thin strip with its
∅, down to 5 characters from side to side. The columns beside it share the room, so `if mark >= 50`
over one step has columns of 80 and 5, on A4 at 10 points. `--min-width` still governs every column
that has statements, and an empty loop doesn't change.
- An empty case is wider than 5 where its label would otherwise have a word cut, or make the chart
  taller. So the `otherwise` column of a `switch` with no `else` is 10 wide, if there's room.
- If all of a decision's branches are empty, they share its whole width.
- A part that fits with its empty columns at 5 doesn't move to a panel, even if a label is then cut.
  That minimum also decides how many cases a `switch` keeps.

### Right-to-left text

A step, a question, a case's label, a loop's line or a title is set from the right if what's drawn of
it has a right-to-left letter outside any pair of straight double quotes, as `a מקבל את b` does. So
is one whose first letter, even in quotes, is Hebrew, Arabic, Syriac, Thaana or N'Ko. All its wrapped
lines go the same way. Direction changes no box or line break, and the chart isn't mirrored.

`x > 0` and `print "שלום"` stay left to right, whatever the keywords are. Other quotes hide nothing,
so `print 'שלום'` is set from the right. A direction mark doesn't choose the side. Like other
characters that take no room, it doesn't change what a line means, either.
