// Positions in the mosaic, counted in tiles from its top left corner. The rules use whole numbers
// throughout, so that a race comes out the same in every browser.

pub data Cell { x: Int, y: Int }

pub fn Cell.new(x: Int, y: Int) -> Cell { Cell { x, y } }

pub fn Cell.plus(self, offset: Cell) -> Cell { Cell(@x + offset.x, @y + offset.y) }

// A diagonal move counts as one step, as it does for a king in chess.
pub fn Cell.steps_to(self, other: Cell) -> Int { max((other.x - @x).abs(), (other.y - @y).abs()) }

pub fn Cell.squared_distance_to(self, other: Cell) -> Int {
  (across, down) = (other.x - @x, other.y - @y)
  across * across + down * down
}

// A rectangle of cells. All four of its edges are inside it.
pub data Area { left: Int, top: Int, right: Int, bottom: Int }

pub fn Area.width(self) -> Int { @right - @left + 1 }
pub fn Area.height(self) -> Int { @bottom - @top + 1 }

pub fn Area.middle(self) -> Cell { Cell(@left + @width() / 2, @top + @height() / 2) }

pub fn Area.cells(self) -> List<Cell> {
  List.filled_by(@width() * @height(), i => Cell(@left + i % @width(), @top + i / @width()))
}

pub fn Area.has(self, cell: Cell) -> Bool {
  @left <= cell.x <= @right and @top <= cell.y <= @bottom
}

pub fn Area.nearest_to(self, cell: Cell) -> Cell {
  Cell(cell.x.clamp(@left, @right), cell.y.clamp(@top, @bottom))
}

pub fn Area.holds(self, other: Area) -> Bool {
  @has(Cell(other.left, other.top)) and @has(Cell(other.right, other.bottom))
}

pub fn Area.overlaps(self, other: Area) -> Bool {
  @left <= other.right and other.left <= @right and @top <= other.bottom and other.top <= @bottom
}

pub fn Area.moved(self, offset: Cell) -> Area {
  Area {
    left: @left + offset.x,
    top: @top + offset.y,
    right: @right + offset.x,
    bottom: @bottom + offset.y,
  }
}

pub fn Area.grown(self, margin: Int) -> Area {
  Area {
    left: @left - margin,
    top: @top - margin,
    right: @right + margin,
    bottom: @bottom + margin,
  }
}

// A number below `count` that looks random, but is always the same for a cell and a salt.
pub fn Cell.noise(self, salt: Int, count: Int) -> Int {
  var hash = u32.wrap(@x * 73_856_093 + @y * 19_349_663 + salt * 83_492_791)
  hash = (hash ^ (hash >> 15)) *% 0x2c1b3c6d
  hash = (hash ^ (hash >> 12)) *% 0x297a2d39
  Int(hash >> 15) % count
}
