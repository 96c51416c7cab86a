// A line in the form in which it's compared: without case or a final colon, and with single spaces.
import unicode
import ./quotes { unquoted }
import ./seen { Seen, is_unseen }

// `offsets` has the byte at which each of `chars` starts in `seen`, and then the end of the last.
pub type Folded { seen: Seen, pub readonly chars: List<Char>, offsets: List<Size> }

fn fold(c: Char) -> Char {
  match c {
    'İ' | 'ı' => 'i'  // Unicode's default rules don't pair the Turkish capitals.
    '’' => '\''
    else => if c.is_space() { ' ' } else { unicode.fold_char(c) }
  }
}

fn before_final_colon(line: Seen) -> Str { line.text.trim_suffix(":").trim_suffix("：") }

// Any unseen characters after the colon are kept.
pub fn without_colon(line: Str) -> Text {
  seen = Seen(line)
  end = before_final_colon(seen).size
  if end == seen.text.size { return line }
  kept = seen.as_written(0, end)
  unicode.trim(kept) + unicode.split_where(line[kept.size..], c => not is_unseen(c)).join("")
}

pub fn Folded.new(line: Str) -> Folded {
  seen = Seen(line)
  (text, _) = unicode.split_suffix_where(before_final_colon(seen), c => c.is_space())
  var chars = List<Char>(), offsets = List<Size>()
  chars.reserve(text.size)
  offsets.reserve(text.size + 1)
  for (offset, c) in unicode.char_indices(text) {
    if c.is_space() and chars.last() == ' ' { continue }
    chars.push(fold(c))
    offsets.push(offset)
  }

  offsets.push(text.size)
  Folded { seen, chars, offsets }
}

// Returns what was written for `chars[start..end]`, without the spaces at its ends.
pub fn Folded.words(self, start: Size, end: Size) -> Text {
  @seen.words(@offsets[start], @offsets[end])
}

pub fn is_colon(c: Char) -> Bool { c is ':' | '：' }

// Returns the start of the line up to each colon that's outside quotes, and isn't the final one.
pub fn Folded.parts_before_colons(self) -> List<[Char]> {
  if not @chars.any(is_colon) { return [] }
  var parts = List<[Char]>()
  for at in unquoted(@chars) {
    if at > 0 and is_colon(@chars[at]) {
      parts.push(if @chars[at - 1] == ' ' { @chars[..at - 1] } else { @chars[..at] })
    }
  }

  parts
}

// Returns the writer's words, if the line has some and then ends with a colon.
pub fn Folded.label(self) -> Text? {
  if @chars.is_empty() or before_final_colon(@seen) == @seen.text { return none }
  @seen.words(0, @offsets[@chars.size])
}

// Returns true if a colon outside quotes is followed by a space and more text.
pub fn Folded.goes_on_after_colon(self) -> Bool {
  @chars.any(is_colon) and unquoted(@chars).any(at => is_colon(@chars[at]) and @has_space_after(at))
}

// This looks in `seen`, since a space before the final colon isn't in `chars`.
fn Folded.has_space_after(self, at: Size) -> Bool {
  not unicode.split_prefix_where(@seen.text[@offsets[at + 1]..], c => c.is_space()).0.is_empty()
}
