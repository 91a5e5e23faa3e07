// One potato's part in a race, with all that's needed to draw it at any moment.
import ../rules/cellar { Cellar }
import ../rules/placement { Entrant }
import ../rules/race { Race }
import ./expressions { Expression }
import ./leaves
import ./stems { Stem }
import ./tiles { Part, Tile }
import ./wall

pub data Actor {
  entrant: Entrant,
  tiles: List<Tile>,
  stems: List<Stem>,
  expressions: List<Expression>,
}

pub fn cast(cellar: Cellar, entrants: [Entrant], race: Race) -> List<Actor> {
  List.filled_by(entrants.size, i => {
    (entrant, plant) = (entrants[i], race.plants[i])
    Actor {
      entrant,
      tiles: tiles.of_potato(
        entrant,
        cellar.body(entrant.variety),
        plant,
        wall.keyhole_center(cellar),
      ),
      stems: stems.of(plant, race),
      expressions: expressions.of(plant, entrant.center, race.won_at),
    }
  })
}

// Counts the tiles that are in any of these parts. One that's in the air still counts as tuber.
pub fn Actor.count(self, parts: [Part], now: Int) -> Int {
  @tiles.count(tile => parts.has(tile.part_at(now)))
}

pub fn Actor.expression_at(self, now: Int) -> Expression {
  @expressions.last_where(it => it.since <= now) else panic("the first expression is from time 0")
}

// The time at which the last leaf has opened, rounded up to a notch of the page's slider.
pub fn running_time(race: Race) -> Int { (race.won_at + leaves.burst_time).ceil_div(100) * 100 }
