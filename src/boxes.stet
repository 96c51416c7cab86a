// A rectangle that's divided again and again, across or down. Widths are in characters, and heights
// in rows of text. This module alone decides where things are, so it's where the tiling is proved.
import ./content { Content, is_wide_enough, rows_in }
import ./metrics { Minimum }
import ./shape { Shape, seen_in }

pub data Rect { x: Int, y: Int, width: Int, height: Int } where width > 0 and height > 0

pub data Cell { area: Rect, content: Content }

type Inside = leaf(Content) | stacked(List<Block>) | side_by_side(List<Block>)

// `height` is the least that the block needs. It's stretched if it has a taller neighbor.
pub type Block { pub readonly width: Int, pub readonly height: Int, inside: Inside }
  claim @width > 0 and @height > 0
  claim match @inside {
    :leaf(content) => @height >= rows_in(content)
    :stacked(parts) => parts.size > 0
      and @height == parts.sum(part => part.height)
      and every part in parts { part.width == @width }
    :side_by_side(parts) => @width == parts.sum(part => part.width)
      and every part in parts { part.height <= @height }
  }

pub spec fn shape_of(block: Block) -> Shape {
  match block.inside {
    :leaf(content) => :box(seen_in(content))
    :stacked(parts) => :stacked(parts.map(part => shape_of(part)))
    :side_by_side(parts) => :side_by_side(parts.map(part => shape_of(part)))
  }
}

pub spec fn has_room(block: Block, minimum: Minimum) -> Bool {
  match block.inside {
    :leaf(content) => is_wide_enough(content, block.width, minimum)
    :stacked(parts) | :side_by_side(parts) => every part in parts { has_room(part, minimum) }
  }
}

pub spec fn all_have_room(cells: [Cell], minimum: Minimum) -> Bool {
  every cell in cells { is_wide_enough(cell.content, cell.area.width, minimum) }
}

pub fn leaf(width: Int, height: Int, take content: Content) -> Block {
  require width > 0 and height > 0
  proved require height >= rows_in(content)
  claim result.width == width
  claim shape_of(result) == :box(seen_in(old content))

  Block { width, height, inside: :leaf(content) }
}

pub fn stack(take parts: List<Block>) -> Block {
  require parts.size > 0 and parts.all(part => part.width == parts[0].width)
  claim result.width == (old parts)[0].width
  claim shape_of(result) == :stacked((old parts).map(part => shape_of(part)))
  claim every minimum: Minimum {
    has_room(result, minimum) == (old parts).all(part => has_room(part, minimum))
  }

  Block { width: parts[0].width, height: parts.sum(part => part.height), inside: :stacked(parts) }
}

pub fn side_by_side(take parts: List<Block>) -> Block {
  require parts.size > 0
  claim result.width == (old parts).sum(part => part.width)
  claim shape_of(result) == :side_by_side((old parts).map(part => shape_of(part)))
  claim every minimum: Minimum {
    has_room(result, minimum) == (old parts).all(part => has_room(part, minimum))
  }

  var height = 1
  for part in parts { height = max(height, part.height) }

  Block { width: parts.sum(part => part.width), height, inside: :side_by_side(parts) }
}

// 1 if the point is in the rectangle, and otherwise 0.
pub spec fn covers(left: Int, top: Int, width: Int, height: Int, x: Int, y: Int) -> Int {
  if left <= x < left + width and top <= y < top + height { 1 } else { 0 }
}

// How many cells the point is in.
pub spec fn layers(cells: [Cell], x: Int, y: Int) -> Int {
  cells.sum(cell => covers(cell.area.x, cell.area.y, cell.area.width, cell.area.height, x, y))
}

// The cells divide this rectangle just as the shape says, and each has a row for each of its lines.
pub spec fn arranged(
  cells: [Cell],
  shape: Shape,
  left: Int,
  top: Int,
  width: Int,
  height: Int,
) -> Bool {
  match shape {
    :box(shown) => cells is [Cell { area, content }]
      and area.x == left
      and area.y == top
      and area.width == width
      and area.height == height
      and seen_in(content) == shown
      and rows_in(content) <= height
    :stacked(parts) => are_stacked(cells, parts, left, top, width, height)
    :side_by_side(parts) => are_side_by_side(cells, parts, left, top, width, height)
  }
}

// The last part takes the foot of the rectangle, and the others take the rest.
pub spec fn are_stacked(
  cells: [Cell],
  parts: [Shape],
  left: Int,
  top: Int,
  width: Int,
  height: Int,
) -> Bool {
  if parts.size == 0 { return cells.size == 0 and height == 0 }
  any at in 0..=cells.size {
    any used in 0..height {
      are_stacked(cells[..at], parts[..parts.size - 1], left, top, width, used)
        and arranged(cells[at..], parts[parts.size - 1], left, top + used, width, height - used)
    }
  }
}

// The last part takes the right side of the rectangle, and the others take the rest.
pub spec fn are_side_by_side(
  cells: [Cell],
  parts: [Shape],
  left: Int,
  top: Int,
  width: Int,
  height: Int,
) -> Bool {
  if parts.size == 0 { return cells.size == 0 and width == 0 }
  any at in 0..=cells.size {
    any used in 0..width {
      are_side_by_side(cells[..at], parts[..parts.size - 1], left, top, used, height)
        and arranged(cells[at..], parts[parts.size - 1], left + used, top, width - used, height)
    }
  }
}

pub fn Block.cells(self) -> List<Cell> {
  // Each point of the block is in exactly one cell, and no other point is in any.
  claim every x: Int, y: Int { layers(result, x, y) == covers(0, 0, @width, @height, x, y) }
  claim arranged(result, shape_of(self), 0, 0, @width, @height)
  claim every minimum: Minimum {
    if has_room(self, minimum) { all_have_room(result, minimum) }
  }

  var cells = List<Cell>()
  place(self, 0, 0, @height, edit cells)
  cells
}

// The last part of a stack takes up any spare height.
fn place(block: Block, left: Int, top: Int, height: Int, edit cells: List<Cell>) {
  require height >= block.height
  claim every x: Int, y: Int {
    layers(cells, x, y) == layers(old cells, x, y) + covers(left, top, block.width, height, x, y)
  }

  claim (old cells).is_prefix_of(cells)
  claim arranged(cells[(old cells).size..], shape_of(block), left, top, block.width, height)
  claim every minimum: Minimum {
    if has_room(block, minimum) and all_have_room(old cells, minimum) {
      all_have_room(cells, minimum)
    }
  }

  match block.inside {
    :leaf(content) =>
      cells.push(Cell { area: Rect { x: left, y: top, width: block.width, height }, content })
    :stacked(parts) => {
      var used = 0
      for at, part in parts {
        invariant used
          == if at == parts.size { height } else { parts[..at].sum(done => done.height) }
        invariant every x: Int, y: Int {
          layers(cells, x, y)
            == layers(old cells, x, y) + covers(left, top, block.width, used, x, y)
        }

        invariant are_stacked(
          cells[(old cells).size..],
          parts[..at].map(done => shape_of(done)),
          left,
          top,
          block.width,
          used,
        )

        share = if at == parts.size - 1 { height - used } else { part.height }
        place(part, left, top + used, share, edit cells)
        used += share
      }
    }
    :side_by_side(parts) => {
      var used = 0
      for at, part in parts {
        invariant used == parts[..at].sum(done => done.width)
        invariant every x: Int, y: Int {
          layers(cells, x, y) == layers(old cells, x, y) + covers(left, top, used, height, x, y)
        }

        invariant are_side_by_side(
          cells[(old cells).size..],
          parts[..at].map(done => shape_of(done)),
          left,
          top,
          used,
          height,
        )

        place(part, left + used, top, height, edit cells)
        used += part.width
      }
    }
  }
}
