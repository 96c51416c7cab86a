// The lines that close a block: end, a named closer such as end if, and next.
import unicode
import ../keywords { Role }
import ../mistake { Mistake }
import ../samples { keywords_in }
import ./languages { blocks_in, forms_in, keyword_files, line_in }
import ./reading { closes_nothing, line_or_tree, no_test, outcome, read_as, read_with }

// The kind of block that a keyword names after an "end", by its key in a keyword file.
table named_by(key: Str) -> Str? {
  "if"                         => "if"
  "switch" or "case"           => "switch"
  "while" or "for" or "repeat" => "loop"
  "heading"                    => "heading"
  else                         => none
}

test "in any language, a named closer closes just its own kind of block, and an end closes any" {
  (_, file) = keyword_files[each(0..keyword_files.size)]
  keywords = keywords_in(file)
  end = forms_in(file, "end").first() else "end"
  for (kind, block) in blocks_in(file) {
    plain = read_with(block, keywords) + (if kind == "heading" { " & z" } else { ";z" })
    is_endless = block == line_in(file, "repeat") + "\n a\n"
    expect outcome(block + "z", keywords) == if is_endless { no_test(1) } else { plain }
    expect read_with("{block}{end}\nz", keywords) == plain
    for role in Role.all {
      named = named_by(role.key) else continue
      for form in forms_in(file, role.key) {
        words = form.cut_text("...").0
        if words.is_empty() { continue }
        expected = if named == kind { plain } else { closes_nothing(block.count("\n") + 1) }
        for closer in ["{end} {words}", unicode.upper("{end}{words}:").replace(" ", "")] {
          expect outcome("{block}{closer}\nz", keywords) == expected
        }
      }
    }
  }
}

test "a named closer anywhere else closes nothing" {
  above = each(
    "",
    "if x\na\n",
    "if x\n a\n ",
    "if x\n a\n  ",
    "if x\n  a\n ",
    " if x\n  a\n",
    "if x\n a\nend if\n",
    "while x\n if y\n  a\n",
    "switch on the light\n",
    "switch n\n ",
    "switch n\n case 1\n ",
    "function f\n a\nb\n",
    "function f\n function g\n ",
    "function f\nend\n",
  )
  closer = each("end if", "endswitch", "end function")
  expect outcome(above + closer) == closes_nothing(above.count("\n") + 1)
}

test "an end closes the innermost block that it can, or else is a step" {
  expect read_as("function f\nif x\n a\nend\nb\nend\nc\nend") == "<function f>x?[a|];b & c;end"
  expect read_as("while x\n if y\n  end\nend\nend") == "while x(y?[end|]);end"
  expect read_as("function f\n a\n end\nend\nb") == "<function f>a;end & b"
  expect read_as("function f\nwhile x\n a\nend function\nb") == "<function f>while x(a) & b"
  expect read_as("switch it off\nend") == "switch it off;end"
}

test "a line that only resembles a closer is a step" {
  step = each("end if x", "end until", "end else", "end else if", "en dif", "ending", "end game")
  expect read_as("if x\n{step}\n\\end if\nif y\n\\end") == "x?[|];{step};end if;y?[|];end"
}

test "a closed block takes no more lines" {
  (text, line) = each(
    ("if x\nend if\nelse", 3),
    ("if x\nend\nelse if y", 3),
    ("switch n\n case 1\nend case\ncase 2", 4),
    ("repeat\n a\nend\nuntil x", 4),
    ("if x\n a\nend if\n b", 3),
    ("function f\nend\n a", 2),
  )
  expect line_or_tree(text) == "line {line}"
  expect read_as("do\n a\nend do\nwhile x") == "do(a);while x()"
  expect read_as("si x\nfin si\nsi no llueve", :es) == "x?[|];no llueve?[|]"
}

test "a named closer is made of the keywords in use" {
  keywords = keywords_in("end = fine\nif = se (...)\nfor = se ... ripeti\nuntil = fine while")
  expect read_with("se (x)\n end if\nfine se\nse y ripeti\nFineSe\nwhile z\nend", keywords)
    == "x?[end if|];se y ripeti();while z();end"
  expect read_with("repeat\n a\nfine while", keywords) == "(a)fine while"
}

// ---- Next

test "a next closes a for, alone or with one name from its line" {
  top = "FOR Row_2=1 TO size(año) + नाम"
  closer =
    each("next", "NEXT:", "next row_2", "next  AÑO :", "next नाम", "ne\u{200e}xt size\u{200e}")
  expect read_as("{top}\n a\n{closer}\nb") == "{top}(a);b"
  expect read_as("{top}\n a\n{closer}\n b") fails Mistake { line: 3, .. }
  expect read_as("for i\n for j\n next j\nnext i\nnext") == "for i(for j());next"
  expect read_with("for i\nal prossimo i\nnext", keywords_in("next = al prossimo"))
    == "for i();next"
}

test "any other next is a step" {
  step = each(
    "next lesson",
    "next row",
    "next ro",
    "next i j",
    "next i,j",
    "next 10",
    "next for",
    "nexti",
  )
  expect read_as("for i,j in rows 1 to 10\n a\n{step}") == "for i,j in rows 1 to 10(a);{step}"

  next = each("next", "next i")
  expect read_as("for i\n\\{next}") == "for i();{next}"
  expect read_as("for i\n {next}") == "for i({next})"
  expect read_as("for i\na\n{next}") == "for i();a;{next}"
  expect read_as("while i\n{next}\nif i\n{next}") == "while i();{next};i?[|];{next}"
  expect read_as("function i\n{next}") == "<function i>{next}"
  expect read_as("für i\n{next}", :de) == "für i();{next}"
}
