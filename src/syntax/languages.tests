// Writes pseudocode from the files in keywords/, so that a test can try a rule in every language.
import ../keywords { Keywords }
import ../samples { keywords_in }

pub const keyword_files = embed "../../keywords/"

pub const japanese: Str = embed "../../keywords/ja.txt"

// Returns the ways to write one entry of a keyword file.
pub fn forms_in(file: [u8], key: Str) -> List<Text> {
  var forms = List<Text>()
  for line in file.utf8_lossy().lines() {
    (left, some(right)) = line.cut('=') else continue
    if left.trim() != key { continue }
    for form in right.split('|') { forms.push(form.trim()) }
  }

  forms
}

// The first way to write a keyword in a file's language, around the word x.
pub fn line_in(file: [u8], key: Str) -> Text { forms_in(file, key)[0].replace("...", "x") }

// A decision on x in a file's language, with the step a for yes.
pub fn decision_in(file: [u8]) -> Text { line_in(file, "if") + "\n  a\n" }

// Each way to write a block in a file's language, after its kind.
pub fn blocks_in(file: [u8]) -> List<(Text, Text)> {
  block = ["if", "else if", "else", "switch", "case", "while", "for", "repeat", "until", "heading"]
  [if_x, else_if, other, switch, choice, while_x, for_x, repeat, until, heading] =
    block.map(key => line_in(file, key) + "\n") else panic("there's one for each")
  [
    ("if", if_x),
    ("if", "{if_x} a\n{else_if} b\n{other} c\n"),
    ("switch", "{switch} {choice}  a\n"),
    ("switch", "{switch}{choice} a\n{other}"),
    ("loop", "{while_x} a\n"),
    ("loop", for_x),
    ("loop", "{repeat} a\n"),
    ("loop", "{repeat} a\n{until}"),
    ("loop", "{repeat} a\n{while_x}"),
    ("heading", "{heading} a\n"),
  ]
}

// Japanese keywords, but for the else.
pub fn with_else(form: Str) -> Keywords {
  var keywords = keywords_in(japanese)
  keywords.load("else = {form}\nelse if = {form}もし...ならば")
  keywords
}
