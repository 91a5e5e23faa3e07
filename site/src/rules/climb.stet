// The last leg of the race, in which every potato bolts for the keyhole on what it has left.
import random { Rng }
import ./cellar { Cellar, lane_offset }
import ./grid { Cell }
import ./placement { Entrant }
import ./plant { Plant, Step }
import ./ration { climb_length }

// These are milliseconds for one tile.
const dash_pace = 22
const climb_pace = 400

// The steps that a potato would take up its lane if it never ran out of tiles.
pub type Ascent = List<Step> where it.size == climb_length

// Each step starts where the last one ended, and together they lead from the panel to the keyhole.
pub spec fn reaches_keyhole(cellar: Cellar, steps: [Step]) -> Bool {
  cellar.leads_to_keyhole(steps.map(step => step.to))
    and every i in 1..steps.size { steps[i].from == steps[i - 1].to }
}

// The first step starts on the signal, and each of the rest as soon as the one before it has ended.
pub spec fn sets_off_at(signal: Int, steps: [Step]) -> Bool {
  every i, step in steps {
    step.start == (if i == 0 { signal } else { steps[i - 1].end })
      and signal <= step.start <= step.end <= steps[steps.size - 1].end
  }
}

// Hands out the lanes from left to right, in the order of the potatoes' lettering.
pub fn lane_numbers(entrants: [Entrant], plants: [Plant]) -> List<Int> {
  claim result.size == plants.size
  claim every i, lane in result {
    0 <= lane < plants.size and every earlier in 0..i { result[earlier] != lane }
  }

  places = List.filled_by(plants.size, i => (middle_of(plants[i]) else entrants[i].center.x, i))
  places.map(own => places.count(place => place < own))
}

fn middle_of(plant: Plant) -> Int? {
  if plant.lettering.is_empty() { return none }
  plant.lettering.sum(step => step.to.x) / plant.lettering.size
}

// The more that a potato has written, the lighter it is and the faster it climbs. So the hog
// usually leads, until its last few tiles.
pub fn plan(
  cellar: Cellar,
  entrant: Entrant,
  plant: Plant,
  lane: Int,
  signal: Int,
  edit rng: Rng,
) -> Ascent {
  proved require 0 <= lane < cellar.rivals
  claim reaches_keyhole(cellar, result) and sets_off_at(signal, result)
  claim every height, step in result {
    step.to.x == cellar.middle() + lane_offset(cellar.rivals, lane, height)
  }

  cells = cellar.lane(lane)
  lightness = 90 + 60 * plant.lettering.size * cellar.rivals / max(cellar.grooves.size, 1)
  speed = entrant.variety.climb * lightness
  var from = foothold(plant, cells[0]) else entrant.center, start = signal, steps = List<Step>()
  for height, to in cells {
    invariant steps.map(step => step.to) == cells[..height]
    invariant if height == 0 {
      start == signal
    } else {
      from == steps[height - 1].to and start == steps[height - 1].end
    }

    effort = rng.between(60, 140)
      + if plant.flesh < climb_length and height >= plant.flesh - 2 { 50 } else { 0 }
    end = start + dash_pace * from.steps_to(to) + climb_pace * effort * 100 / speed
    steps.push(Step { from, to, start, end })
    from = to
    start = end
  }

  steps
}

fn foothold(plant: Plant, goal: Cell) -> Cell? {
  (plant.lettering + plant.creeps).min_by(step => step.to.squared_distance_to(goal))?.to
}

// Returns the potato that arrives first, of those that can afford the whole climb. A dead heat
// goes to the one that's earlier in the lineup.
pub fn first_to_the_light(plants: [Plant], ascents: [Ascent]) -> Int {
  proved require ascents.size == plants.size
  proved require any plant in plants { plant.flesh >= climb_length }
  claim 0 <= result < plants.size and plants[result].flesh >= climb_length
  claim every i, plant in plants {
    plant.flesh < climb_length or (arrival(ascents[result]), result) <= (arrival(ascents[i]), i)
  }

  var first = plants.find_where(plant => plant.flesh >= climb_length) else never
  for i, plant in plants {
    if plant.flesh >= climb_length and arrival(ascents[i]) < arrival(ascents[first]) { first = i }
  }

  first
}

pub fn arrival(ascent: Ascent) -> Int { ascent[climb_length - 1].end }

pub fn win(edit plant: Plant, ascent: Ascent) {
  proved require plant.flesh >= climb_length and plant.climb.is_empty()
  claim plant.has_only_climbed_since(old plant)
  claim plant.climb == ascent and plant.leaves >= ration.bud_tiles

  for step in ascent { plant.lay_climb(step) }
  plant.burst_into_leaf()
}

// Climbs until the tiles run out or the race is over. The last step is the winner's alone, even in
// a dead heat.
pub fn lose(edit plant: Plant, ascent: Ascent, finish: Int) {
  proved require plant.climb.is_empty()
  claim plant.has_only_climbed_since(old plant) and plant.leaves == old plant.leaves
  claim plant.climb.size < climb_length and plant.climb == ascent[..plant.climb.size]
  claim plant.flesh == 0
    or plant.climb.size == climb_length - 1
    or ascent[plant.climb.size].end > finish
  claim every step in plant.climb { step.end <= finish }

  for step in ascent[..climb_length - 1] {
    if plant.flesh == 0 or step.end > finish { return }
    plant.lay_climb(step)
  }
}
