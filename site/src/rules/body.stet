// The shape of a potato, and the order in which it gives up its tiles.
import ./grid { Area, Cell }
import ./variety { Variety }

pub const tag_height = 3

// The cells are offsets from the potato's middle. Tiles are pulled from the end of the list.
pub type Body { pub readonly cells: List<Cell>, pub readonly bounds: Area }
  claim @bounds.has(Cell(0, 0)) and every cell in @cells { @bounds.has(cell) }

pub fn Body.new(variety: Variety, size: Size) -> Body {
  claim result.cells.size == size

  // A smooth outline chooses the tiles and a rough one orders them, so it puckers as it shrinks.
  plump = candidates(size).sorted_by(cell => outwardness(variety, cell))
  var cells = plump[..size].sorted_by(cell => outwardness(variety, cell) * pucker(variety, cell))
  keep_joined(edit cells)
  Body { bounds: bounds_of(cells), cells }
}

// Puts each cell after one that it touches, so that a shrinking potato leaves no crumbs behind.
fn keep_joined(edit cells: [Cell]) {
  sides = [Cell(1, 0), Cell(-1, 0), Cell(0, 1), Cell(0, -1)]
  var edge = Set<Cell>()
  for i in 1..cells.size {
    for side in sides { edge.add(cells[i - 1].plus(side)) }
    if cells[i..].find_where(cell => edge.has(cell)) is some(ahead) { cells.swap(i, i + ahead) }
  }
}

// Returns a square of cells with plenty of room for a potato of this size.
fn candidates(size: Int) -> List<Cell> {
  var reach = 1
  while reach * reach < size { reach += 1 }
  side = 2 * reach + 1
  List.filled_by(side * side, i => Cell(i % side - reach, i / side - reach))
}

// Grows with the square of the distance from the middle. The outline is a blunt oval that's tilted
// and bent a little, and is fatter at one end.
fn outwardness(variety: Variety, cell: Cell) -> Int {
  lean = if Int(variety) % 2 == 0 { 1 } else { -1 }
  spine = (cell.x * 14 + cell.x * cell.x * 3 / 2) * lean
  across = cell.x * 100 + 20
  down = (cell.y * 100 + 30 + spine) * (variety.length + cell.x * 2 * lean) / 100
  across * across + down * down - (across * down).abs() / 5
}

fn pucker(variety: Variety, cell: Cell) -> Int {
  fold = Cell(cell.x.floor_div(2), cell.y.floor_div(3))
  100 + fold.noise(Int(variety), 55)
}

fn bounds_of(cells: [Cell]) -> Area {
  var bounds = Area { left: 0, top: 0, right: 0, bottom: 0 }
  for cell in cells {
    bounds.left = min(bounds.left, cell.x)
    bounds.top = min(bounds.top, cell.y)
    bounds.right = max(bounds.right, cell.x)
    bounds.bottom = max(bounds.bottom, cell.y)
  }

  bounds
}

// The room that the potato needs when its middle is at `center`, with its name tag below it.
pub fn Body.bed(self, center: Cell) -> Area {
  Area { ..@bounds, bottom: @bounds.bottom + tag_height }.moved(center)
}
