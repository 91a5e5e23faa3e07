// Who leads a match. In this file, `races` are its heats in order, from the first.
import ./cellar { Cellar }
import ./heats { Heat }
import ./placement { Entrant }
import ./race { Race }
import ./setup { Setup }

// `points` has an item for each heat.
pub data Tally { friend: Int, points: List<Int>, wins: Int, written: Int }

pub fn Tally.total(self) -> Int { @points.sum() }

pub data Standing { place: Int, tally: Tally }

// The heats differ only in their seeds and names, so they share a cellar and its entrants.
pub fn run_heats(first: Setup, cellar: Cellar, entrants: [Entrant]) -> List<Race> {
  List.filled_by(heats.count(first), i => race.run(cellar, entrants, heats.seed_of(first, i + 1)))
}

pub fn after(first: Setup, races: [Race]) -> List<Standing> {
  tallies = List.filled_by(first.potatoes.size, friend => tally_of(first, races, friend))
  rank(tallies)
}

pub fn leaders(standings: [Standing]) -> List<Int> {
  standings.filter(it => it.place == 1).map(it => it.tally.friend)
}

fn points_in(heat: Race, potato: Int) -> Int {
  height = heat.plants[potato].climb.size
  heat.plants.count(rival => rival.climb.size < height) + if potato == heat.winner { 1 } else { 0 }
}

fn tally_of(first: Setup, races: [Race], friend: Int) -> Tally {
  var tally = Tally { friend, points: [], wins: 0, written: 0 }
  for i, heat in races {
    potato = heats.potato_of(first, friend, i + 1)
    tally.points.push(points_in(heat, potato))
    if potato == heat.winner { tally.wins += 1 }
    tally.written += heat.plants[potato].lettering.size
  }

  tally
}

fn Tally.merit(self) -> (Int, Int, Int) { (@total(), @wins, @written) }

fn rank(tallies: [Tally]) -> List<Standing> {
  tallies
    .map(tally => Standing { place: 1 + tallies.count(it => it.merit() > tally.merit()), tally })
    .sorted_by(it => (it.place, it.tally.friend))
}
