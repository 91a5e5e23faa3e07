// Finds each potato a bed that's clear of the phrase, the light and the other potatoes.
import ./body { tag_height }
import ./cellar { Cellar }
import ./grid { Area, Cell }
import ./setup { Potato, Spot }
import ./variety { Variety }

// A potato as the race sees it. It has no name, so renaming one can't change a result.
pub data Entrant { variety: Variety, center: Cell, bed: Area }

pub fn Entrant.tag_area(self) -> Area { Area { ..@bed, top: @bed.bottom + 1 - tag_height } }

pub fn cell_at(cellar: Cellar, spot: Spot) -> Cell {
  Cell(spot.x * cellar.width / 1000, spot.y * cellar.height / 1000)
}

pub fn spot_at(cellar: Cellar, cell: Cell) -> Spot {
  Spot { x: (cell.x * 1000 + 500) / cellar.width, y: (cell.y * 1000 + 500) / cellar.height }
}

// Rolls each potato in turn to the nearest free place. If the first ones leave no gap that's big
// enough for the rest, they all line up on the floor.
pub fn settle(cellar: Cellar, potatoes: [Potato]) -> List<Entrant> {
  require potatoes.size == cellar.rivals
  claim terminates
  claim result.map(it => it.variety) == potatoes.map(it => it.variety)

  // No potato lies on the wall, on the phrase, in the light or on a rival.
  claim are_well_placed(cellar, result)

  var entrants = List<Entrant>()
  for potato in potatoes {
    wish = cell_at(cellar, potato.spot)
    entrants.push(
      nearest_place(cellar, entrants, potato.variety, wish) else return line_up(cellar, potatoes)
    )
  }

  entrants
}

fn line_up(cellar: Cellar, potatoes: [Potato]) -> List<Entrant> {
  proved require potatoes.size == cellar.rivals
  claim result.map(it => it.variety) == potatoes.map(it => it.variety)
  claim are_well_placed(cellar, result)

  floor = cellar.inside()
  List.filled_by(potatoes.size, i => {
    variety = potatoes[i].variety
    body = cellar.body(variety)
    left = floor.left + i * (floor.width() / potatoes.size)
    center = Cell(left - body.bounds.left, floor.bottom - body.bed(Cell(0, 0)).bottom)
    Entrant { variety, center, bed: body.bed(center) }
  })
}

pub fn nearest_place(cellar: Cellar, others: [Entrant], variety: Variety, wish: Cell) -> Entrant? {
  claim if result is some(it) { it.variety == variety and fits_among(cellar, others, it) }

  if place(cellar, others, variety, wish) is some(entrant) { return entrant }
  var best: Entrant? = none, least = Int.max_value()
  for y in 0..cellar.height {
    for x in 0..cellar.width {
      distance = wish.squared_distance_to(Cell(x, y))
      if distance < least and place(cellar, others, variety, Cell(x, y)) is some(entrant) {
        best = entrant
        least = distance
      }
    }
  }

  best
}

// Returns the first free place in a direction, which may be on the far side of the phrase.
pub fn next_place(cellar: Cellar, others: [Entrant], from: Entrant, direction: Cell) -> Entrant? {
  claim if result is some(it) {
    it.variety == from.variety and fits_among(cellar, others, it)
  }

  for distance in 1..cellar.width {
    center = from.center.plus(Cell(direction.x * distance, direction.y * distance))
    if place(cellar, others, from.variety, center) is some(entrant) { return entrant }
  }

  none
}

fn place(cellar: Cellar, others: [Entrant], variety: Variety, center: Cell) -> Entrant? {
  bed = cellar.body(variety).bed(center)
  if not cellar.has_room(bed) or others.any(other => other.bed.overlaps(bed)) { return none }
  Entrant { variety, center, bed }
}

pub spec fn are_well_placed(cellar: Cellar, entrants: [Entrant]) -> Bool {
  every i, entrant in entrants { fits_among(cellar, entrants[..i], entrant) }
}

spec fn fits_among(cellar: Cellar, others: [Entrant], entrant: Entrant) -> Bool {
  entrant.bed == cellar.body(entrant.variety).bed(entrant.center)
    and cellar.has_room(entrant.bed)
    and every other in others { not other.bed.overlaps(entrant.bed) }
}

// Whether one of the potato's tiles, or its name tag, is on the cell.
spec fn covers(cellar: Cellar, entrant: Entrant, cell: Cell) -> Bool {
  entrant.tag_area().has(cell) or any offset in cellar.body(entrant.variety).cells {
    cell.x == entrant.center.x + offset.x and cell.y == entrant.center.y + offset.y
  }
}

// Says cell by cell what it is to be well placed, so that a slip in the sums on beds can't hide.
pub proof fn covers_only_free_cells(cellar: Cellar, entrants: [Entrant], owner: Int, cell: Cell) {
  require are_well_placed(cellar, entrants)
  require 0 <= owner < entrants.size and covers(cellar, entrants[owner], cell)
  claim 0 < cell.x < cellar.width - 1 and 0 < cell.y < cellar.height - 1
  claim not cellar.panel.has(cell) and not cellar.shaft().has(cell)
  claim every i, rival in entrants { i == owner or not covers(cellar, rival, cell) }
}
