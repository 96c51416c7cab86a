// The words of the students' language: those that give the pseudocode its structure, and those that
// are printed on a chart.
import unicode
import ./folded { Folded }
import ./mistake { Mistake }
import ./pattern { Pattern }
import ./seen { Seen }
import ./source

// `key` is the role's name in a keyword file.
pub table Role  | key: Str  | needs_gap: Bool {
  decision      | "if"      | true
  next_decision | "else if" | true
  otherwise     | "else"    | false
  selection     | "switch"  | true
  choice        | "case"    | true
  while_loop    | "while"   | false
  counted_loop  | "for"     | false
  repeat        | "repeat"  | false
  until         | "until"   | false
  heading       | "heading" | false
  end           | "end"     | false
  begin         | "begin"   | false
  then          | "then"    | false
  next          | "next"    | false
}

// What a closer can close.
pub type Block = decision | selection | repetition | chart

// The block that a keyword names after an "end".
pub table block_of(role: Role) -> Block? {
  :decision                               => :decision
  :selection or :choice                   => :selection
  :while_loop or :counted_loop or :repeat => :repetition
  :heading                                => :chart
  :next_decision or :otherwise or :until  => none
  :end or :begin or :then or :next        => none
}

pub data Labels { yes: Text = "", no: Text = "", other: Text = "", part: Text = "" }

data Rule { role: Role, pattern: Pattern }

pub type Keywords { rules: List<Rule> = [], pub readonly labels: Labels = Labels {} }

// A line that has a keyword, and the writer's own words in it. A named closer, such as "end if",
// has the role of an "end", and the blocks that it names.
pub data Match { role: Role, words: Text, named: List<Block> = [] }

pub type Language = en | de | es | fr

const english: Str = embed "../keywords/en.txt"
const german: Str = embed "../keywords/de.txt"
const spanish: Str = embed "../keywords/es.txt"
const french: Str = embed "../keywords/fr.txt"

pub fn Keywords.of(language: Language) -> Keywords {
  var keywords = Keywords {}
  keywords.load(match language {
    :en => english
    :de => german
    :es => spanish
    :fr => french
  }) catch _ {
    panic("a built-in language has a mistake")
  }

  keywords
}

// Reads a keyword file. Each of its lines replaces all the keywords for that role.
pub fn Keywords.load(edit self, file: Str) {
  var keys = Set<Text>(), added = List<Rule>()
  for line in source.lines(file) {
    seen = Seen(line.text)
    (left, right) = seen.text.cut('=')
    key = unicode.lower(unicode.trim(left))
    value = unicode.trim(right else "")
    if value.is_empty() {
      fail Mistake { line: line.number, message: "expected a line such as: if = wenn ... dann" }
    }

    if not keys.add(key) {
      fail Mistake {
        line: line.number,
        message: "\"{key}\" is given twice; put | between its forms",
      }
    }

    label = seen.words(left.size + 1, seen.text.size)
    match key {
      "yes" => @labels.yes = label
      "no" => @labels.no = label
      "other" => @labels.other = label
      "part" => @labels.part = label
      else => add_rules(edit added, line.number, key, value)
    }
  }

  // The file's own rules come first, so that they win a tie.
  @rules = added + @rules.filter(rule => not keys.has(rule.role.key))
}

fn add_rules(edit rules: List<Rule>, line: Int, key: Str, forms: Str) {
  role = Role.all.first_where(role => role.key == key) else {
    known = Role.all.map(role => role.key).join(", ")
    fail Mistake { line, message: "\"{key}\" isn't one of: {known}, yes, no, other, part" }
  }

  for written in forms.split('|') {
    form = unicode.trim(written)
    pattern = Pattern.parse(form)
      else fail Mistake { line, message: "\"{form}\" needs a keyword, and at most one \"...\"" }
    if role.needs_gap and not pattern.has_gap() {
      fail Mistake { line, message: "\"{form}\" needs \"...\" where the writer's own words go" }
    }

    // These lines aren't drawn, so words in them would be lost.
    if role is :otherwise | :repeat | :end | :begin | :then | :next and pattern.has_gap() {
      fail Mistake { line, message: "\"{key}\" stands alone on its line, so it can't have \"...\"" }
    }

    if rules.first_where(rule => rule.pattern == pattern and rule.role != role) is some(other) {
      fail Mistake { line, message: "\"{form}\" already means \"{other.role.key}\"" }
    }

    rules.push(Rule { role, pattern })
  }
}

// Returns the longest keyword that the line matches, or none for a plain step.
fn Keywords.rule_for(self, chars: [Char]) -> read Rule? {
  // "si no, escribir x" is an else that runs on, though it has the form of "si ..." too.
  is_else = @rules.any(
    rule => rule.role == :otherwise and rule.pattern.separator_in(chars) == :comma_or_colon
  )
  var best: Size? = none, best_size = 0
  for at, rule in @rules {
    if is_else and rule.role is not (:otherwise | :next_decision) { continue }
    if rule.pattern.size() > best_size and rule.pattern.matches(chars) {
      best = at
      best_size = rule.pattern.size()
    }
  }

  @rules[try best]
}

// Returns the blocks that the line names, if it's a named closer.
fn Keywords.blocks_named_in(self, line: Folded) -> List<Block> {
  var blocks = List<Block>()
  for end in @rules {
    if end.role != :end { continue }
    name = end.pattern.rest_of(line.chars) else continue
    for opener in @rules {
      if block_of(opener.role) is some(block) and opener.pattern.is_named_by(name) {
        blocks.push_unique(block)
      }
    }
  }

  blocks
}

pub fn Keywords.find(self, line: Folded) -> Match? {
  rule = @rule_for(line.chars)

  // A named closer wins over a keyword with a gap, since it's longer. It loses to one that's the
  // whole line too, such as "fine while" in a file that has that for "until".
  is_whole_keyword = rule is some(found) and not found.pattern.has_gap()
  named = @blocks_named_in(line)
  if not named.is_empty() and not is_whole_keyword { return Match { role: :end, words: "", named } }

  Rule { role, pattern } = try rule
  Match { role, words: try pattern.words_in(line) }
}

// Returns each role that the line would have if it ended at one of its colons.
pub fn Keywords.roles_before_colons(self, line: Folded) -> List<Role> {
  line.parts_before_colons().filter_map(part => @rule_for(part)?.role)
}

// Returns true for a line such as "else print x". Unlike a "then", an else doesn't end at a bracket
// or a quote, so "default(x)" is a step.
pub fn Keywords.has_text_after_else(self, line: Folded) -> Bool {
  @rules.any(
    rule => rule.role == :otherwise
      and rule.pattern.separator_in(line.chars) is some(:space | :comma_or_colon)
  )
}

// Returns true for a line such as "そうでなければ帽子をかぶる", whose else needs no separator.
pub fn Keywords.has_text_joined_to_else(self, line: Folded) -> Bool {
  @rules.any(rule => rule.role == :otherwise and rule.pattern.is_joined_to_text_in(line.chars))
}

fn Rule.is_an_if(self) -> Bool { @role is :decision | :next_decision }

// Returns true for a line such as "if x then".
pub fn Keywords.ends_with_then(self, line: Folded) -> Bool {
  @rules.any(rule => rule.is_an_if() and rule.pattern.matches_with_ending(line.chars))
}

// Returns true for a line such as "if x then print x". In a line that ends with its "then", an
// earlier one is part of the question.
pub fn Keywords.has_text_after_if_then(self, line: Folded) -> Bool {
  @rules.any(rule => rule.is_an_if() and rule.pattern.has_text_after_ending_in(line.chars))
    and not @ends_with_then(line)
}

// Returns true for a line such as "then print x".
pub fn Keywords.has_text_after_then(self, line: Folded) -> Bool {
  @rules.any(
    rule => rule.role == :then
      and (rule.pattern.separator_in(line.chars) is not none
        or rule.pattern.is_joined_to_text_in(line.chars))
  )
}

// Returns true if the line is a "next" and then one of the names in a loop's `words`.
pub fn Keywords.is_next_with_name(self, line: Folded, words: Str) -> Bool {
  @rules.any(rule => rule.role == :next and rule.pattern.precedes_name_in(words, line))
}

// Returns true if a case's `words` are those that are printed for the other cases.
pub fn Keywords.is_other_label(self, words: Str) -> Bool {
  Folded(words).chars == Folded(@labels.other).chars
}
