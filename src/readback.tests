// Reads a page's SVG back, for the tests that look at what's printed.

// One line of text, with its lengths in points. `text` is still escaped.
pub data TextElement {
  text: Text,
  left: F64,
  width: F64,
  baseline: F64,
  size: F64,
  is_from_right: Bool,
}

pub fn attribute(element: Str, name: Str) -> F64 {
  rest = element.cut_text(" {name}=\"").1 else panic("it has no {name}")
  rest.cut('"').0.to_float() else panic("its {name} isn't a number")
}

// Returns a page's lines of text, in the file's order.
pub fn text_elements(page: Str) -> List<TextElement> {
  page.lines().filter_map(line => {
    (tag, text) = (try line.strip_suffix("</text>")).cut('>')
    is_from_right = tag.contains(`direction="rtl"`)
    width = attribute(tag, "textLength")
    TextElement {
      text: try text,
      left: attribute(tag, "x") - if is_from_right { width } else { 0.0 },
      width,
      baseline: attribute(tag, "y"),
      size: attribute(tag, "font-size"),
      is_from_right,
    }
  })
}
