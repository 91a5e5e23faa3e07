// How a sprout chooses its way through the letters. It only proposes steps, and writing.stet
// decides which of them get a tile, so the race's rules don't depend on any tuning here.
import random { Rng }
import ./grid { Cell }
import ./plant { Plant, Step }
import ./ration { climb_length }
import ./variety { Variety }

// The grooves that have no tile yet, and the letter that each is in.
pub type Open = Map<Cell, Int>

// These are milliseconds for one tile.
const stroke_pace = 75
const hop_pace = 65

pub type Sprout {
  variety: Variety,
  rng: Rng,
  // How well it feels on the day, as a percentage.
  vigor: Int,
  // The step that brought its root to the panel.
  arrival: Step,
  // The steps that are under way along strokes, and the one across a gap.
  shoots: List<Step> = [],
  hop: Step? = none,
}

pub fn Sprout.new(variety: Variety, arrival: Step, take rng: Rng) -> Sprout {
  vigor = rng.between(75, 125)
  Sprout { variety, rng, vigor, arrival }
}

// Returns the step that it would finish first.
pub fn Sprout.propose(edit self, plant: Plant, open: Open, now: Int) -> Step {
  proved require open.size > 0
  claim open.has(result.to)

  @shoots.retain(shoot => open.has(shoot.to))
  if @hop is some(hop) and not open.has(hop.to) { @hop = none }
  if @hop is none and @shoots.size < 2 { @hop = @plan_hop(plant, open, now) }
  shoot = @shoots.min_by(it => it.end)
  if @hop is some(hop) and (shoot is none or hop.end < (shoot?.end else 0)) { return hop }

  // With no shoots it could hop to any open groove, so it has one or the other.
  prove shoot is not none
  shoot else never
}

// Whether it's running along a stroke toward this cell.
pub fn Sprout.is_heading_for(self, cell: Cell) -> Bool { @shoots.any(shoot => shoot.to == cell) }

// Forks into every open groove that carries on from the tile that it has just laid.
pub fn Sprout.branch(edit self, plant: Plant, laid: Step, open: Open, grooves: Open) {
  onward = stroke_neighbors(laid.to, grooves).filter(it => open.has(it) and not @is_heading_for(it))

  // Shoots share the potato's sap, so each is slower when there are more of them.
  pace = stroke_pace * (1 + @shoots.size + onward.size)
  for cell in onward {
    end = laid.end + @time_for(pace, @variety.write, plant)
    @shoots.push(Step { from: laid.to, to: cell, start: laid.end, end })
  }
}

// A diagonal counts only where the stroke doesn't go around the corner.
pub fn stroke_neighbors<T>(cell: Cell, grooves: Map<Cell, T>) -> List<Cell> {
  var found = List<Cell>()
  for y in cell.y - 1..=cell.y + 1 {
    for x in cell.x - 1..=cell.x + 1 {
      is_diagonal = x != cell.x and y != cell.y
      cuts_corner = is_diagonal and (grooves.has(Cell(x, cell.y)) or grooves.has(Cell(cell.x, y)))
      if Cell(x, y) != cell and grooves.has(Cell(x, y)) and not cuts_corner {
        found.push(Cell(x, y))
      }
    }
  }

  found
}

// Aims at a nearby letter that it isn't writing already, from the nearest tile that it owns.
fn Sprout.plan_hop(edit self, plant: Plant, open: Open, now: Int) -> Step? {
  latest = plant.lettering.last() else @arrival
  busy = @shoots.filter_map(shoot => open.get(shoot.to))
  whim = @rng.below(1000)
  choices = open.keys().filter(cell => not busy.has(open[cell]))
  to = try choices.min_by(cell => cell.squared_distance_to(latest.to) + cell.noise(whim, 16))

  owned = [@arrival.to] + plant.lettering.map(step => step.to)
  from = try owned.min_by(cell => cell.squared_distance_to(to))
  time = @time_for(hop_pace * (from.steps_to(to) + 2 * @shoots.size), @variety.hop, plant)
  Step { from, to, start: latest.end, end: max(latest.end + time, now + 1) }
}

// A potato that has written into the tiles for its climb is tired, and slows down.
fn Sprout.time_for(edit self, usual: Int, speed: Int, plant: Plant) -> Int {
  tiredness = 100 + 20 * max(climb_length - plant.flesh, 0)
  usual * @rng.between(70, 130) * tiredness / (speed * @vigor)
}
