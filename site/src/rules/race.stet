// A whole race, worked out before its first frame. The page and the poster only play it back.
import random
import ./cellar { Cellar, lane_offset }
import ./climb { Ascent }
import ./placement { Entrant }
import ./plant { Plant, Step }
import ./ration { bud_tiles, climb_length, husk_tiles, root_allowance }
import ./roots
import ./setup { Seed }
import ./sprout { Sprout }
import ./writing { Cut, is_written }

// How long the finished phrase is left to be admired before the bolt, in milliseconds.
const breather = 900

pub data Race {
  // There's one plant and one ascent for each entrant, and `winner` is a position among them.
  plants: List<Plant>,
  ascents: List<Ascent>,
  winner: Int,
  cuts: List<Cut>,
  phrase_full_at: Int,
  bolted_at: Int,
  won_at: Int,
}

pub fn run(cellar: Cellar, entrants: [Entrant], seed: Seed) -> Race {
  require entrants.size == cellar.rivals
  claim terminates

  // The number of tiles never changes, leaves included.
  claim result.plants.size == entrants.size
  claim every it in result.plants {
    husk_tiles + it.bud + it.flesh + it.root.size + it.lettering.size + it.climb.size + it.leaves
      == ration.whole_potato(cellar.grooves.size, cellar.rivals)
  }

  // The phrase ends complete, and no other tile lies on its panel.
  claim every groove in cellar.grooves { is_written(result.plants, groove.cell) }
  claim every plant in result.plants { keeps_phrase_clear(cellar, plant) }

  // One potato climbs all the way and bursts into leaf, and no other does.
  claim is_sole_winner(result.plants, result.winner)
  claim climb.reaches_keyhole(cellar, result.plants[result.winner].climb)
  claim every i, plant in result.plants {
    i == result.winner or every step in plant.climb { not cellar.touches_keyhole(step.to) }
  }

  // Nobody climbs before the phrase is full, and then they all set off together.
  claim every plant in result.plants {
    (every step in plant.lettering { step.end <= result.phrase_full_at })
      and every step in plant.climb {
        result.phrase_full_at < step.start <= step.end <= result.won_at
      }
  }

  claim result.ascents.size == entrants.size
  claim every ascent in result.ascents {
    climb.reaches_keyhole(cellar, ascent) and climb.sets_off_at(result.bolted_at, ascent)
  }

  // No two potatoes climb through the same cell.
  claim every later, plant in result.plants {
    every rival in result.plants[..later] {
      every a in plant.climb {
        every b in rival.climb { a.to != b.to }
      }
    }
  }

  // The winner is the first to arrive of those who can afford the climb, and nobody gives up early.
  claim result.won_at == result.plants[result.winner].climb[climb_length - 1].end
  claim every i, plant in result.plants {
    if could_afford_climb(plant) {
      (result.won_at, result.winner) <= (climb.arrival(result.ascents[i]), i)
    }
  }

  claim every i, plant in result.plants {
    climbs_all_it_can(plant, result.ascents[i], result.won_at)
  }

  var rng = random.new(seed)
  flesh = ration.flesh(cellar.grooves.size, cellar.rivals)
  var (plants, sprouts) = take_root(cellar, entrants, flesh, edit rng)
  grooves = Map.of(cellar.grooves, groove => (groove.cell, groove.letter))
  cuts = writing.write(edit plants, edit sprouts, grooves)
  prove every groove in cellar.grooves { is_written(plants, groove.cell) }
  phrase_full_at = time_of_last_letter(plants)

  // A tiny phrase can be full before a distant root has got there, so the bolt waits for that too.
  rooted_at = plants.filter_map(plant => plant.creeps.last()?.end).max() else 0
  bolted_at = max(phrase_full_at + breather, rooted_at)
  ascents = plan_ascents(cellar, entrants, plants, bolted_at, edit rng)
  (winner, won_at) = bolt(edit plants, ascents)
  Race { plants, ascents, winner, cuts, phrase_full_at, bolted_at, won_at }
}

pub spec fn is_sole_winner(plants: [Plant], winner: Int) -> Bool {
  0 <= winner < plants.size and every i, plant in plants {
    if i == winner {
      plant.climb.size == climb_length and plant.leaves >= bud_tiles
    } else {
      plant.climb.size < climb_length and plant.leaves == 0
    }
  }
}

// Its root and its lettering left it enough tiles for the whole climb.
spec fn could_afford_climb(plant: Plant) -> Bool {
  plant.size - husk_tiles - bud_tiles - plant.root.size - plant.lettering.size >= climb_length
}

// It keeps to its ascent, and stops short only if it has no tile left or the race is over. In a
// dead heat the last step is the winner's alone.
spec fn climbs_all_it_can(plant: Plant, ascent: Ascent, finish: Int) -> Bool {
  height = plant.climb.size
  height <= climb_length
    and plant.climb == ascent[..height]
    and (height == climb_length
      or plant.flesh == 0
      or ascent[height].end > finish
      or (height == climb_length - 1 and ascent[height].end == finish))
}

spec fn keeps_phrase_clear(cellar: Cellar, plant: Plant) -> Bool {
  (every step in plant.lettering {
    any groove in cellar.grooves { groove.cell == step.to }
  })
    and (every step in plant.root { not cellar.panel.has(step.to) })
    and (every step in plant.climb { not cellar.panel.has(step.to) })
}

fn take_root(
  cellar: Cellar,
  entrants: [Entrant],
  flesh: Size,
  edit rng: random.Rng,
) -> (List<Plant>, List<Sprout>) {
  proved require flesh >= root_allowance
  claim result.0.size == entrants.size and result.1.size == entrants.size
  claim result.0.sum(it => it.flesh) >= entrants.size * (flesh - root_allowance)
  claim every plant in result.0 { roots.has_only_rooted(cellar, plant, flesh) }

  var plants = List<Plant>(), sprouts = List<Sprout>()
  for i, entrant in entrants {
    route = roots.route(cellar, entrant, edit rng)
    plants.push(roots.grow(cellar, flesh, route, roots.obstacles(cellar, entrants, i, plants)))
    arrival = route.last() else Step { from: entrant.center, to: entrant.center, start: 0, end: 0 }
    sprouts.push(Sprout(entrant.variety, arrival, random.new(rng.next())))
  }

  (plants, sprouts)
}

fn time_of_last_letter(plants: [Plant]) -> Int {
  claim every plant in plants {
    every step in plant.lettering { step.end <= result }
  }

  var latest = 0
  for plant in plants {
    for step in plant.lettering { latest = max(latest, step.end) }
  }

  latest
}

fn plan_ascents(
  cellar: Cellar,
  entrants: [Entrant],
  plants: [Plant],
  signal: Int,
  edit rng: random.Rng,
) -> List<Ascent> {
  proved require plants.size == cellar.rivals
  claim result.size == plants.size
  claim every ascent in result {
    climb.reaches_keyhole(cellar, ascent) and climb.sets_off_at(signal, ascent)
  }

  claim every later in 0..result.size {
    every earlier in 0..later {
      every height in 0..climb_length { result[earlier][height].to != result[later][height].to }
    }
  }

  lanes = climb.lane_numbers(entrants, plants)
  var ascents = List<Ascent>()
  for i, plant in plants {
    invariant ascents.size == i and every climber, ascent in ascents {
      every height, step in ascent {
        step.to.x == cellar.middle() + lane_offset(cellar.rivals, lanes[climber], height)
      }
    }

    ascents.push(climb.plan(cellar, entrants[i], plant, lanes[i], signal, edit rng))
  }

  ascents
}

// Returns the winner, and the time at which it touches the keyhole.
fn bolt(edit plants: [Plant], ascents: [Ascent]) -> (Int, Int) {
  proved require plants.size > 0 and ascents.size == plants.size
  proved require plants.sum(it => it.flesh) >= plants.size * climb_length
  proved require every plant in plants { plant.climb.is_empty() and plant.leaves == 0 }
  claim is_sole_winner(plants, result.0) and result.1 == climb.arrival(ascents[result.0])
  claim every i in 0..plants.size { plants[i].has_only_climbed_since(old plants[i]) }
  claim every i, plant in plants { climbs_all_it_can(plant, ascents[i], result.1) }
  claim every i, plant in plants {
    if could_afford_climb(plant) { (result.1, result.0) <= (climb.arrival(ascents[i]), i) }
  }

  claim every i, plant in plants {
    i == result.0 or every step in plant.climb { step.end <= result.1 }
  }

  winner = climb.first_to_the_light(plants, ascents)
  won_at = climb.arrival(ascents[winner])
  for i, ascent in ascents {
    if i == winner {
      climb.win(edit plants[i], ascent)
    } else {
      climb.lose(edit plants[i], ascent, won_at)
    }
  }

  (winner, won_at)
}
