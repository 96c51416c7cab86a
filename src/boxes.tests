fn blank(width: Int, height: Int) -> Block { leaf(width, height, :empty_body) }

test "a short column is stretched at its last block" {
  columns = side_by_side([stack([blank(3, 1), blank(3, 1)]), blank(7, 5)])
  expect stack([blank(10, 2), columns]).cells().map(cell => cell.area) == [
    Rect { x: 0, y: 0, width: 10, height: 2 },
    Rect { x: 0, y: 2, width: 3, height: 1 },
    Rect { x: 0, y: 3, width: 3, height: 4 },
    Rect { x: 3, y: 2, width: 7, height: 5 },
  ]
}
