#!/bin/sh
# Runs very long, very deep and very wide pseudocode through the built program, $PROGRAM, and
# expects each numbered statement on the pages exactly once.
set -eu

expect_each_once() {
  grep -o 's[0-9][0-9]*' "$1" | sort > expected
  test -s expected
  for option in "" --narrow-empty; do
    "$PROGRAM" "$1" --out "$1-pages$option" $option
    cat "$1-pages$option"/page-*.svg | grep -o '[> ]s[0-9][0-9]*<' | tr -d '<> ' | sort > found
    cmp expected found
  done
}

awk 'BEGIN {
  for (i = 0; i < 20000; i += 5) {
    print "while s" i "\n if s" i + 1 "\n  add one to the total of s" i + 2
    print " else if s" i + 3 "\n  s" i + 4
  }
}' > long
expect_each_once long

awk 'BEGIN { for (i = 0; i < 1000; i++) { print indent (i % 3 ? "if s" : "while s") i; indent = indent " " } }' > deep
expect_each_once deep

awk 'BEGIN { print "switch n"; for (i = 0; i < 4000; i += 2) print " case s" i "\n  s" i + 1 }' > wide
expect_each_once wide

awk 'BEGIN { print "switch n"; for (i = 0; i < 1000; i++) print " case s" i (i % 40 ? "" : "\n  a") }' > empty_cases
expect_each_once empty_cases

awk 'BEGIN {
  print "algorithm a\nbegin"
  for (i = 0; i < 20000; i += 5) {
    print " for k in s" i "\n  if s" i + 1 "\n   then\n    s" i + 2 "\n   else\n    switch n"
    print "     s" i + 3 ":\n      s" i + 4 "\n    end case\n  endif\n next k"
  }
  print "end"
}' > textbook
expect_each_once textbook

# The most begins that are allowed, around the deepest nesting.
awk 'BEGIN {
  for (i = 0; i < 1000; i++) { print indent "begin"; indent = indent " " }
  for (i = 0; i < 1000; i++) { print indent "if s" i "\n" indent "then"; indent = indent " " }
  while (indent != "") { indent = substr(indent, 2); print indent "end" }
}' > deep_textbook
expect_each_once deep_textbook
