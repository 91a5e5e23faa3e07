// Finds each potato a bed that's clear of the phrase, the light and the other potatoes.
import ./body { tag_height }
import ./cellar { Cellar }
import ./grid { Area, Cell }
import ./setup { Potato, Spot }
import ./variety { Variety }

// A potato as the race sees it. It has no name, so renaming one can't change a result.
pub data Entrant { variety: Variety, center: Cell, bed: Area }

pub fn Entrant.tag_area(self) -> Area { Area { ..@bed, top: @bed.bottom + 1 - tag_height } }

pub fn cell_at(cellar: Cellar, spot: Spot) -> Cell {
  Cell(spot.x * cellar.width / 1000, spot.y * cellar.height / 1000)
}

pub fn spot_at(cellar: Cellar, cell: Cell) -> Spot {
  Spot { x: (cell.x * 1000 + 500) / cellar.width, y: (cell.y * 1000 + 500) / cellar.height }
}

// Rolls each potato in turn to the nearest free place. If the first ones leave no gap that's big
// enough for the rest, they all line up on the floor.
pub fn settle(cellar: Cellar, potatoes: [Potato]) -> List<Entrant> {
  claim result.size == potatoes.size

  var entrants = List<Entrant>()
  for potato in potatoes {
    wish = cell_at(cellar, potato.spot)
    entrants.push(
      nearest_place(cellar, entrants, potato.variety, wish) else return line_up(cellar, potatoes)
    )
  }

  entrants
}

fn line_up(cellar: Cellar, potatoes: [Potato]) -> List<Entrant> {
  floor = cellar.inside()
  List.filled_by(potatoes.size, i => {
    variety = potatoes[i].variety
    body = cellar.body(variety)
    left = floor.left + i * (floor.width() / potatoes.size)
    center = Cell(left - body.bounds.left, floor.bottom - body.bed(Cell(0, 0)).bottom)
    Entrant { variety, center, bed: body.bed(center) }
  })
}

pub fn nearest_place(cellar: Cellar, others: [Entrant], variety: Variety, wish: Cell) -> Entrant? {
  if place(cellar, others, variety, wish) is some(entrant) { return entrant }
  var best: Entrant? = none, least = Int.max_value()
  for y in 0..cellar.height {
    for x in 0..cellar.width {
      distance = wish.squared_distance_to(Cell(x, y))
      if distance < least and place(cellar, others, variety, Cell(x, y)) is some(entrant) {
        best = entrant
        least = distance
      }
    }
  }

  best
}

// Returns the first free place in a direction, which may be on the far side of the phrase.
pub fn next_place(cellar: Cellar, others: [Entrant], from: Entrant, direction: Cell) -> Entrant? {
  for distance in 1..cellar.width {
    center = from.center.plus(Cell(direction.x * distance, direction.y * distance))
    if place(cellar, others, from.variety, center) is some(entrant) { return entrant }
  }

  none
}

fn place(cellar: Cellar, others: [Entrant], variety: Variety, center: Cell) -> Entrant? {
  bed = cellar.body(variety).bed(center)
  if not cellar.has_room(bed) or others.any(other => other.bed.overlaps(bed)) { return none }
  Entrant { variety, center, bed }
}
