// What's between a pair of straight double quotes is a string, and says nothing about its line.

// Returns the places in `chars` that are outside any such pair. Quotes pair up from the left, so an
// odd one at the end hides nothing.
pub fn unquoted(chars: [Char]) -> List<Size> {
  last_quote = chars.find_last_where(c => c == '"')
  var places = List<Size>(), is_quoted = false
  places.reserve(chars.size)
  for at, c in chars {
    if not is_quoted { places.push(at) }
    if c == '"' { is_quoted = not is_quoted and last_quote != at }
  }

  places
}
