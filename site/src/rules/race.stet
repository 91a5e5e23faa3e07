// A whole race, worked out before its first frame. The page and the poster only play it back.
import random
import ./cellar { Cellar }
import ./climb { Ascent }
import ./placement { Entrant }
import ./plant { Plant, Step }
import ./ration { bud_tiles, climb_length, husk_tiles, root_allowance }
import ./roots
import ./setup { Seed }
import ./sprout { Sprout }
import ./writing { Cut, is_written }

// How long the finished phrase is left to be admired before the bolt, in milliseconds.
const breather = 900

pub data Race {
  // There's one plant for each entrant, and `winner` is a position among them.
  plants: List<Plant>,
  winner: Int,
  cuts: List<Cut>,
  phrase_full_at: Int,
  won_at: Int,
}

pub fn run(cellar: Cellar, entrants: [Entrant], seed: Seed) -> Race {
  require entrants.size == cellar.rivals
  claim terminates

  // The number of tiles never changes, leaves included.
  claim result.plants.size == entrants.size
  claim every it in result.plants {
    husk_tiles + it.bud + it.flesh + it.root.size + it.lettering.size + it.climb.size + it.leaves
      == ration.whole_potato(cellar.grooves.size, cellar.rivals)
  }

  // The phrase ends complete, and no other tile lies on its panel.
  claim every groove in cellar.grooves { is_written(result.plants, groove.cell) }
  claim every plant in result.plants { keeps_phrase_clear(cellar, plant) }

  // One potato climbs all the way and bursts into leaf, and no other does.
  claim is_sole_winner(result.plants, result.winner)
  claim climb.reaches_keyhole(cellar, result.plants[result.winner].climb)
  claim every i, plant in result.plants {
    i == result.winner or every step in plant.climb { not cellar.touches_keyhole(step.to) }
  }

  var rng = random.new(seed)
  flesh = ration.flesh(cellar.grooves.size, cellar.rivals)
  var (plants, sprouts) = take_root(cellar, entrants, flesh, edit rng)
  grooves = Map.of(cellar.grooves, groove => (groove.cell, groove.letter))
  cuts = writing.write(edit plants, edit sprouts, grooves)
  prove every groove in cellar.grooves { is_written(plants, groove.cell) }
  phrase_full_at = plants.filter_map(plant => plant.lettering.last()?.end).max() else 0

  // A tiny phrase can be full before a distant root has got there, so the bolt waits for that too.
  rooted_at = plants.filter_map(plant => plant.creeps.last()?.end).max() else 0
  signal = max(phrase_full_at + breather, rooted_at)
  (winner, won_at) = bolt(cellar, entrants, edit plants, signal, edit rng)
  Race { plants, winner, cuts, phrase_full_at, won_at }
}

spec fn is_sole_winner(plants: [Plant], winner: Int) -> Bool {
  0 <= winner < plants.size and every i, plant in plants {
    if i == winner {
      plant.climb.size == climb_length and plant.leaves >= bud_tiles
    } else {
      plant.climb.size < climb_length and plant.leaves == 0
    }
  }
}

spec fn keeps_phrase_clear(cellar: Cellar, plant: Plant) -> Bool {
  (every step in plant.lettering {
    any groove in cellar.grooves { groove.cell == step.to }
  })
    and (every step in plant.root { not cellar.panel.has(step.to) })
    and (every step in plant.climb { not cellar.panel.has(step.to) })
}

fn take_root(
  cellar: Cellar,
  entrants: [Entrant],
  flesh: Size,
  edit rng: random.Rng,
) -> (List<Plant>, List<Sprout>) {
  proved require flesh >= root_allowance
  claim result.0.size == entrants.size and result.1.size == entrants.size
  claim result.0.sum(it => it.flesh) >= entrants.size * (flesh - root_allowance)
  claim every plant in result.0 { roots.has_only_rooted(cellar, plant, flesh) }

  var plants = List<Plant>(), sprouts = List<Sprout>()
  for i, entrant in entrants {
    route = roots.route(cellar, entrant, edit rng)
    plants.push(roots.grow(cellar, flesh, route, roots.obstacles(cellar, entrants, i, plants)))
    arrival = route.last() else Step { from: entrant.center, to: entrant.center, start: 0, end: 0 }
    sprouts.push(Sprout(entrant.variety, arrival, random.new(rng.next())))
  }

  (plants, sprouts)
}

// Returns the winner, and the time at which it touches the keyhole.
fn bolt(
  cellar: Cellar,
  entrants: [Entrant],
  edit plants: [Plant],
  signal: Int,
  edit rng: random.Rng,
) -> (Int, Int) {
  proved require plants.size == cellar.rivals
  proved require plants.sum(it => it.flesh) >= plants.size * climb_length
  proved require every plant in plants { plant.climb.is_empty() and plant.leaves == 0 }
  claim is_sole_winner(plants, result.0)
  claim climb.reaches_keyhole(cellar, plants[result.0].climb)
  claim every i, plant in plants {
    i == result.0 or every step in plant.climb { not cellar.touches_keyhole(step.to) }
  }

  claim every i in 0..plants.size { plants[i].has_only_climbed_since(old plants[i]) }
  claim every plant in plants {
    every step in plant.climb { not cellar.panel.has(step.to) }
  }

  var ascents = List<Ascent>()
  for i, plant in plants {
    lane = climb.lane_number(entrants, plants, i)
    ascents.push(climb.plan(cellar, entrants[i], plant, lane, signal, edit rng))
  }

  winner = climb.first_to_the_light(plants, ascents)
  won_at = climb.arrival(ascents[winner])
  for i, ascent in ascents {
    if i == winner {
      climb.win(edit plants[i], ascent)
    } else {
      climb.lose(edit plants[i], ascent, won_at)
    }
  }

  (winner, won_at)
}
