// One way to write a keyword, such as "if ... then". It may stand before the writer's own words,
// after them, or both, so that it suits any word order.
import unicode
import ./folded { Folded, is_colon }
import ./quotes { unquoted }

// `before` and `after` are folded, and stand on each side of the gap for the writer's words.
// `after` is the pattern's ending. A pattern with no `after` has no gap, and is a whole line.
pub type Pattern { before: List<Char>, after: List<Char>? }

// Returns none if there's no keyword in `text`, or more than one gap.
pub fn Pattern.parse(text: Str) -> Pattern? {
  parts = Folded(text.replace("...", "…")).chars.split_where(c => c == '…').map(part => copy part)
  if parts.all(part => part.all(c => c == ' ')) { return none }
  match parts {
    [whole] => Pattern { before: whole, after: none }
    [before, after] => Pattern { before, after }
    else => none
  }
}

pub fn Pattern.has_gap(self) -> Bool { @after is not none }

// Of two patterns that match a line, the one with more of its own characters is meant.
pub fn Pattern.size(self) -> Int { @before.size + (@after?.size else 0) }

// Returns how many of the line's characters the keyword takes at its start, or none if it isn't
// there. A parenthesis does as well as the space after a keyword, as in "if(x)".
fn Pattern.start_in(self, chars: [Char]) -> Size? {
  // This is only for speed, since most keywords differ from a line at once.
  if @before.size > 1 and chars.first() != @before[0] { return none }
  if chars.first_items(@before.size) == @before { return @before.size }
  if @before.last() != ' ' { return none }
  size = @before.size - 1
  if chars.first_items(size) == @before[..size] and chars.get(size) == '(' { size } else { none }
}

// Returns where the pattern's ending begins, if `chars` end with it. Here too a parenthesis does
// as well as a space, as in "(x)then".
fn ending_in(chars: [Char], after: [Char]) -> Size? {
  if chars.last_items(after.size) == after { return chars.size - after.size }
  if after.first() != ' ' or chars.size < after.size { return none }
  at = chars.size - after.size
  if chars[at] == ')' and chars[at + 1..] == after[1..] { at + 1 } else { none }
}

// Returns where the writer's own words begin and end, if the line matches. With no gap, that's the
// whole line.
fn Pattern.span_in(self, chars: [Char]) -> (Size, Size)? {
  after = @after else return if chars == @before { (0, chars.size) } else { none }
  start = try @start_in(chars)
  end = try ending_in(chars, after)
  if start < end { (start, end) } else { none }
}

pub fn Pattern.matches(self, chars: [Char]) -> Bool { @span_in(chars) is not none }

pub fn Pattern.words_in(self, line: Folded) -> Text? {
  (start, end) = try @span_in(line.chars)
  line.words(start, end)
}

// What can part a keyword from the text after it.
pub type Separator = space | comma_or_colon | bracket | quote

fn separator_of(c: Char) -> Separator? {
  match c {
    ' ' => :space
    ',' | '，' | '、' => :comma_or_colon
    '(' => :bracket
    '"' => :quote
    else => if is_colon(c) { :comma_or_colon } else { none }
  }
}

// The kana's signs for a long vowel and for voicing belong to no one script.
fn is_chinese_or_japanese(c: Char) -> Bool {
  unicode.script(c) is :han | :hiragana | :katakana | :bopomofo or c is 'ー' | 'ｰ' | 'ﾞ' | 'ﾟ'
}

// Returns the character after the keyword, if the line begins with it and goes on.
fn Pattern.next_in(self, chars: [Char]) -> Char? { chars.get(try @start_in(chars)) }

// Returns what parts the keyword from the rest, if the line begins with it. That's a space in
// "else print x", and none in "else" and in "elsewhere".
pub fn Pattern.separator_in(self, chars: [Char]) -> Separator? { separator_of(try @next_in(chars)) }

// Returns true if the line goes on after a keyword that needs no separator, as "ならば傘を持つ"
// does.
pub fn Pattern.is_joined_to_text_in(self, chars: [Char]) -> Bool {
  @next_in(chars) is not none and @before.last() is some(last) and is_chinese_or_japanese(last)
}

// Returns true if the line matches, and the pattern has an ending, as with "if x then".
pub fn Pattern.matches_with_ending(self, chars: [Char]) -> Bool {
  @after is some(after) and not after.is_empty() and @matches(chars)
}

// Returns true if the line goes on after the pattern's ending, as "if x then print x" does. An
// ending that's in quotes doesn't count.
pub fn Pattern.has_text_after_ending_in(self, chars: [Char]) -> Bool {
  start = @start_in(chars) else return false
  after = @after else return false
  if after.is_empty() { return false }

  // A language without spaces has nothing to mark a word's end. There, only the keyword's first
  // part shows that its ending isn't a piece of some other word.
  has_spaces = @before.has(' ') or after.has(' ')
  if not has_spaces and @before.is_empty() { return false }
  unquoted(chars).any(at => {
    end = at + after.size
    next = chars.get(end) else return false
    at >= start
      and ending_in(chars[at..end], after) is not none
      and (not has_spaces or separator_of(next) is not none)
  })
}

// Returns what follows `words` at the start of `chars`. Any space in or after them may be left out.
fn after_words(chars: [Char], words: [Char]) -> [Char]? {
  var at: Size = 0
  for c in words {
    if chars.get(at) == c { at += 1 } else if c != ' ' { return none }
  }

  if chars.get(at) == ' ' { chars[at + 1..] } else { chars[at..] }
}

// Returns what follows this keyword at the start of the line, with a space between them or not.
pub fn Pattern.rest_of(self, chars: [Char]) -> [Char]? { after_words(chars, @before) }

// Returns true if `chars` are the words that this keyword begins with, with their spaces or not.
pub fn Pattern.is_named_by(self, chars: [Char]) -> Bool {
  last = @before.find_last_where(c => separator_of(c) is none | some(:quote)) else return false
  after_words(chars, @before[..=last]) is some([])
}

fn is_in_name(c: Char) -> Bool {
  unicode.is_letter(c)
    or unicode.is_digit(c)
    or unicode.category(c) is :nonspacing_mark | :spacing_mark | :connector_punctuation
}

// Returns true if the line is this keyword and then one of the names in `words`, as "next i" is.
pub fn Pattern.precedes_name_in(self, words: Str, line: Folded) -> Bool {
  size = @before.size
  if line.chars.first_items(size) != @before or line.chars.get(size) != ' ' { return false }
  name = line.chars[size + 1..]
  name.first() is some(first)
    and not unicode.is_digit(first)
    and Folded(words).chars.split_where(c => not is_in_name(c)).any(word => word == name)
}
