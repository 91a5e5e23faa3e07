// The first leg of the race, in which each potato sends a root to the nearest letter.
import random { Rng }
import ./cellar { Cellar }
import ./grid { Cell }
import ./placement { Entrant }
import ./plant { Plant, Step }
import ./ration { bud_tiles, husk_tiles, root_allowance }

const starting_time = 400
const usual_pace = 110

// Returns a wandering way from a potato's middle to the edge of the panel.
pub fn route(cellar: Cellar, entrant: Entrant, edit rng: Rng) -> List<Step> {
  nearest = cellar.grooves.min_by(groove => groove.cell.squared_distance_to(entrant.center))
  goal = nearest?.cell else return []
  pace = usual_pace * 100 / entrant.variety.root
  var steps = List<Step>(), tip = entrant.center
  for i in 0..entrant.center.steps_to(goal) {
    if cellar.panel.has(tip) { break }
    start = starting_time + i * pace
    next = wander(tip, goal, edit rng)
    steps.push(Step { from: tip, to: next, start, end: start + pace })
    tip = next
  }

  steps
}

fn wander(from: Cell, goal: Cell, edit rng: Rng) -> Cell {
  steps_left = from.steps_to(goal)
  x = drift(goal.x - from.x, steps_left, edit rng)
  y = drift(goal.y - from.y, steps_left, edit rng)
  from.plus(Cell(x, y))
}

// Moves along one axis. It strays only when it has steps to spare, so it never gets there later.
fn drift(gap: Int, steps_left: Int, edit rng: Rng) -> Int {
  strays = gap.abs() + 2 <= steps_left and rng.below(steps_left) >= gap.abs()
  if strays { rng.between(-1, 1) } else { gap.clamp(-1, 1) }
}

// Returns the cells that a root has to pass behind: its own potato's core, the other potatoes, the
// name tags, and the roots that have grown already.
pub fn obstacles(cellar: Cellar, entrants: [Entrant], owner: Int, grown: [Plant]) -> Set<Cell> {
  var cells = Set.of(grown.flat_map(plant => plant.root.map(step => step.to)))
  for i, entrant in entrants {
    body = cellar.body(entrant.variety).cells
    solid = if i == owner { husk_tiles + bud_tiles } else { body.size }
    for offset in body[..solid] { cells.add(entrant.center.plus(offset)) }
    for cell in entrant.tag_area().cells() { cells.add(cell) }
  }

  cells
}

// Starts a plant by tiling its route, until the allowance is used up. From there on the root is a
// bare thread.
pub fn grow(cellar: Cellar, flesh: Size, steps: [Step], blocked: Set<Cell>) -> Plant {
  proved require flesh >= root_allowance
  claim has_only_rooted(cellar, result, flesh) and result.flesh >= flesh - root_allowance

  var plant = Plant(flesh)
  for step in steps {
    is_reserved = cellar.panel.has(step.to) or cellar.shaft().has(step.to)
    is_free = cellar.inside().has(step.to) and not is_reserved and not blocked.has(step.to)
    if is_free and plant.root.size < root_allowance {
      plant.lay_root(step)
    } else {
      plant.creep(step)
    }
  }

  plant
}

pub spec fn has_only_rooted(cellar: Cellar, plant: Plant, flesh: Int) -> Bool {
  plant.size == husk_tiles + bud_tiles + flesh
    and plant.lettering.is_empty()
    and plant.climb.is_empty()
    and plant.leaves == 0
    and every step in plant.root { not cellar.panel.has(step.to) }
}
