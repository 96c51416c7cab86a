const a4 = Sheet { paper: :a4, is_landscape: false, font_size: 10 }

fn labelled(words: Str) -> Text {
  page([:label(Label { text: words, left: 1.0, baseline: 2.0 })], a4)
}

test "a page has its paper's size, and marks are placed inside the margin" {
  image = page([:line(Point { x: 0.0, y: 0.0 }, Point { x: 10.0, y: 2.0 })], a4)
  expect image.contains(`width="595.28pt" height="841.89pt" viewBox="0 0 595.28 841.89"`)
  expect image.contains(`<path d="M42 42L102 72"/>`)
}

test "text is escaped, and held to its measured width" {
  image = labelled("a < b && </text>")
  expect image.contains(">a &lt; b &amp;&amp; &lt;/text&gt;</text>")
  expect image.contains(`<text x="48" y="72"`) and image.contains(`textLength="96"`)
}

test "Hebrew starts from the right end of its place" {
  image =
    page([:label(Label { text: "1 שלום", left: 1.0, baseline: 2.0, is_right_to_left: true })], a4)
  expect image.contains(`<text x="84"`) and image.contains(`direction="rtl"`)
}
