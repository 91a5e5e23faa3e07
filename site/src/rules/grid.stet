// Positions in the mosaic, counted in tiles from its top left corner. The rules use whole numbers
// throughout, so that a race comes out the same in every browser.

pub data Cell { x: Int, y: Int }

pub fn Cell.new(x: Int, y: Int) -> Cell { Cell { x, y } }

pub fn Cell.plus(self, offset: Cell) -> Cell { Cell(@x + offset.x, @y + offset.y) }

// A diagonal move counts as one step, as it does for a king in chess.
pub fn Cell.steps_to(self, other: Cell) -> Int { max((other.x - @x).abs(), (other.y - @y).abs()) }
