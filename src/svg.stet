// Writes one page of marks as an SVG file.
import markup
import ./marks { Label, Mark, Point, Tint }
import ./sheet { Sheet, margin }
import ./wrap

// How every page begins.
pub const signature = `<svg class="structogram-page"`

// These are pale enough to print in gray, and nothing depends on telling them apart.
table color(tint: Tint) -> Str {
  :decision   => "#fff6d9"
  :repetition => "#e3effb"
  :reference  => "#e8e8e8"
}

fn number(value: F64) -> Text { value.to_fixed(2).without_trailing_zeros() }

fn x_of(x: F64, sheet: Sheet) -> Text { number(margin + x * sheet.character_width()) }
fn y_of(y: F64, sheet: Sheet) -> Text { number(margin + y * sheet.row_height()) }

fn segment(from: Point, to: Point, sheet: Sheet) -> Text {
  "M{x_of(from.x, sheet)} {y_of(from.y, sheet)}L{x_of(to.x, sheet)} {y_of(to.y, sheet)}"
}

fn fill(from: Point, to: Point, tint: Tint, sheet: Sheet) -> Html {
  width = number((to.x - from.x) * sheet.character_width())
  height = number((to.y - from.y) * sheet.row_height())
  """
    <rect x="{x_of(from.x, sheet)}" y="{y_of(from.y, sheet)}" width="{width}" height="{height}" fill="{color(tint)}"/>
    """
}

// The sign for an empty set, which is drawn since many fonts lack it.
fn empty_sign(at: Point, sheet: Sheet) -> Html {
  stroke =
    segment(Point { x: at.x - 0.6, y: at.y + 0.27 }, Point { x: at.x + 0.6, y: at.y - 0.27 }, sheet)
  radius = number(0.5 * sheet.character_width())
  """
    <circle cx="{x_of(at.x, sheet)}" cy="{y_of(at.y, sheet)}" r="{radius}"/><path d="{stroke}"/>
    """
}

// `textLength` holds the text to the width that was measured, whatever font the viewer has. East
// Asian characters are narrower than that, and look better spaced out than stretched.
fn text(label: Label, sheet: Sheet) -> Html {
  x = x_of(if label.is_right_to_left { label.left + label.width() } else { label.left }, sheet)
  y = y_of(label.baseline, sheet)
  length = number(label.width() * sheet.character_width())
  size = number(label.scale * F64(sheet.font_size))
  adjust = if label.text.chars.any(wrap.is_wide) { "spacing" } else { "spacingAndGlyphs" }
  weight = if label.is_bold { "bold" } else { "normal" }
  direction = if label.is_right_to_left { "rtl" } else { "ltr" }
  """
    <text x="{x}" y="{y}" font-size="{size}" font-weight="{weight}" direction="{direction}" textLength="{length}" lengthAdjust="{adjust}" xml:space="preserve">{label.text}</text>
    """
}

pub fn page(marks: [Mark], sheet: Sheet) -> Text {
  var fills = List<Html>(), signs = List<Html>(), texts = List<Html>(), lines = "", dashes = ""
  for mark in marks {
    match mark {
      :fill(from, to, tint) => fills.push("{fill(from, to, tint, sheet)}\n")
      :line(from, to) => lines.add(segment(from, to, sheet))
      :dashes(from, to) => dashes.add(segment(from, to, sheet))
      :label(label) => texts.push("{text(label, sheet)}\n")
      :empty_sign(at) => signs.push("{empty_sign(at, sheet)}\n")
    }
  }

  (width, height) = (number(sheet.width()), number(sheet.height()))
  image: Html = """
    <svg class="structogram-page" xmlns="http://www.w3.org/2000/svg" width="{width}pt" height="{height}pt" viewBox="0 0 {width} {height}">
    <rect width="{width}" height="{height}" fill="#fff"/>
    <g shape-rendering="crispEdges">
    {fills}</g>
    <g fill="none" stroke="#000" stroke-width="0.75" stroke-linecap="round">
    <path d="{lines}"/>
    <path d="{dashes}" stroke-dasharray="3 4"/>
    </g>
    <g fill="none" stroke="#777" stroke-width="0.6">
    {signs}</g>
    <g font-family="'DejaVu Sans Mono', Menlo, 'Liberation Mono', 'Courier New', monospace">
    {texts}</g>
    </svg>

    """
  image.xml()
}
