// A rectangle that's divided again and again, across or down. Widths are in characters, and heights
// in rows of text. This module alone decides where things are, so it's where the tiling is proved.
import ./chart { Written }
import ./content { Content, shown_in }

pub data Rect { x: Int, y: Int, width: Int, height: Int } where width > 0 and height > 0

pub data Cell { area: Rect, content: Content }

type Inside = leaf(Content) | stacked(List<Block>) | side_by_side(List<Block>)

// `height` is the least that the block needs. It's stretched if it has a taller neighbor.
pub type Block { pub readonly width: Int, pub readonly height: Int, inside: Inside }
  claim @width > 0 and @height > 0
  claim match @inside {
    :leaf(_) => true
    :stacked(parts) => parts.size > 0
      and @height == parts.sum(part => part.height)
      and every part in parts { part.width == @width }
    :side_by_side(parts) => @width == parts.sum(part => part.width)
      and every part in parts { part.height <= @height }
  }

// What a block shows, from top to bottom and from left to right.
pub spec fn shown(block: Block) -> [Written] {
  match block.inside {
    :leaf(content) => shown_in(content)
    :stacked(parts) => parts.flat_map(part => shown(part))
    :side_by_side(parts) => parts.flat_map(part => shown(part))
  }
}

pub fn leaf(width: Int, height: Int, take content: Content) -> Block {
  require width > 0 and height > 0
  claim result.width == width and shown(result) == shown_in(old content)

  Block { width, height, inside: :leaf(content) }
}

pub fn stack(take parts: List<Block>) -> Block {
  require parts.size > 0 and parts.all(part => part.width == parts[0].width)
  claim result.width == (old parts)[0].width
  claim shown(result) == (old parts).flat_map(part => shown(part))

  Block { width: parts[0].width, height: parts.sum(part => part.height), inside: :stacked(parts) }
}

pub fn side_by_side(take parts: List<Block>) -> Block {
  require parts.size > 0
  claim result.width == (old parts).sum(part => part.width)
  claim shown(result) == (old parts).flat_map(part => shown(part))

  var height = 1
  for part in parts { height = max(height, part.height) }

  Block { width: parts.sum(part => part.width), height, inside: :side_by_side(parts) }
}

// 1 if the point is in the rectangle, and otherwise 0.
pub spec fn covers(left: Int, top: Int, width: Int, height: Int, x: Int, y: Int) -> Int {
  if left <= x < left + width and top <= y < top + height { 1 } else { 0 }
}

// How many cells the point is in.
pub spec fn layers(cells: [Cell], x: Int, y: Int) -> Int {
  cells.sum(cell => covers(cell.area.x, cell.area.y, cell.area.width, cell.area.height, x, y))
}

pub spec fn reading(cells: [Cell]) -> [Written] { cells.flat_map(cell => shown_in(cell.content)) }

pub fn Block.cells(self) -> List<Cell> {
  // Each point of the block is in exactly one cell, and no other point is in any.
  claim every x: Int, y: Int { layers(result, x, y) == covers(0, 0, @width, @height, x, y) }
  claim reading(result) == shown(self)

  var cells = List<Cell>()
  place(self, 0, 0, @height, edit cells)
  cells
}

// The last part of a stack takes up any spare height.
fn place(block: Block, left: Int, top: Int, height: Int, edit cells: List<Cell>) {
  require height >= block.height
  claim every x: Int, y: Int {
    layers(cells, x, y) == layers(old cells, x, y) + covers(left, top, block.width, height, x, y)
  }

  claim reading(cells) == reading(old cells) + shown(block)

  match block.inside {
    :leaf(content) =>
      cells.push(Cell { area: Rect { x: left, y: top, width: block.width, height }, content })
    :stacked(parts) => {
      var used = 0
      for at, part in parts {
        invariant used
          == if at == parts.size { height } else { parts[..at].sum(done => done.height) }
        invariant every x: Int, y: Int {
          layers(cells, x, y)
            == layers(old cells, x, y) + covers(left, top, block.width, used, x, y)
        }

        invariant reading(cells) == reading(old cells) + parts[..at].flat_map(done => shown(done))

        share = if at == parts.size - 1 { height - used } else { part.height }
        place(part, left, top + used, share, edit cells)
        used += share
      }
    }
    :side_by_side(parts) => {
      var used = 0
      for at, part in parts {
        invariant used == parts[..at].sum(done => done.width)
        invariant every x: Int, y: Int {
          layers(cells, x, y) == layers(old cells, x, y) + covers(left, top, used, height, x, y)
        }

        invariant reading(cells) == reading(old cells) + parts[..at].flat_map(done => shown(done))

        place(part, left + used, top, height, edit cells)
        used += part.width
      }
    }
  }
}
