// Who leads a match. In this file, `races` are its heats in order, from the first.
import ./cellar { Cellar }
import ./heats { Heat }
import ./placement { Entrant }
import ./race { Race }
import ./setup { Setup }

// `points` has an item for each heat.
pub data Tally { friend: Int, points: List<Int>, wins: Int, written: Int }

pub fn Tally.total(self) -> Int { @points.sum() }

pub data Standing { place: Int, tally: Tally }

// The heats differ only in their seeds and names, so they share a cellar and its entrants.
pub fn run_heats(first: Setup, cellar: Cellar, entrants: [Entrant]) -> List<Race> {
  claim result.size == heats.count(first)

  List.filled_by(heats.count(first), i => race.run(cellar, entrants, heats.seed_of(first, i + 1)))
}

pub fn after(first: Setup, races: [Race]) -> List<Standing> {
  require every heat in races { heat.plants.size == first.potatoes.size }

  // Every friend has one line, and it has each of these heats once and nothing else.
  claim result.size == first.potatoes.size
  claim every friend in 0..first.potatoes.size {
    any it in result { it.tally.friend == friend }
  }

  claim every it in result { is_tally_of(first, races, it.tally) }
  claim are_ranked(result)

  // Nobody is put first who has fewer points than a rival.
  claim every it in result {
    it.place > 1 or every rival in result { rival.tally.points.sum() <= it.tally.points.sum() }
  }

  tallies = List.filled_by(first.potatoes.size, friend => tally_of(first, races, friend))
  rank(tallies)
}

pub fn leaders(standings: [Standing]) -> List<Int> {
  standings.filter(it => it.place == 1).map(it => it.tally.friend)
}

spec fn is_tally_of(first: Setup, races: [Race], tally: Tally) -> Bool {
  tally.points.size == races.size
    and (every i, heat in races {
      potato = (tally.friend + i) % first.potatoes.size
      beaten = heat.plants.count(it => it.climb.size < heat.plants[potato].climb.size)
      tally.points[i] == if potato == heat.winner { beaten + 1 } else { beaten }
    })
    and tally.wins == range_list(0, races.size)
      .count(i => races[i].winner == (tally.friend + i) % first.potatoes.size)
    and tally.written == range_list(0, races.size)
      .sum(i => races[i].plants[(tally.friend + i) % first.potatoes.size].lettering.size)
}

spec fn is_ahead(a: Tally, b: Tally) -> Bool {
  if a.points.sum() != b.points.sum() { return a.points.sum() > b.points.sum() }
  if a.wins != b.wins { a.wins > b.wins } else { a.written > b.written }
}

// A place is one more than the number of friends who are ahead, and ties are in the lineup's order.
spec fn are_ranked(standings: [Standing]) -> Bool {
  (every line in standings {
    line.place == 1 + standings.count(it => is_ahead(it.tally, line.tally))
  })
    and every i in 1..standings.size {
      (standings[i - 1].place, standings[i - 1].tally.friend)
        <= (standings[i].place, standings[i].tally.friend)
    }
}

// Whoever reaches the light takes more points from that heat than any rival does.
pub proof fn pays_to_win(heat: Race, rival: Int) {
  require race.is_sole_winner(heat.plants, heat.winner) and 0 <= rival < heat.plants.size
  claim rival == heat.winner or points_in(heat, rival) < points_in(heat, heat.winner)
}

fn points_in(heat: Race, potato: Int) -> Int {
  height = heat.plants[potato].climb.size
  heat.plants.count(rival => rival.climb.size < height) + if potato == heat.winner { 1 } else { 0 }
}

fn tally_of(first: Setup, races: [Race], friend: Int) -> Tally {
  proved require 0 <= friend < first.potatoes.size
  proved require every heat in races { heat.plants.size == first.potatoes.size }
  claim result.friend == friend and is_tally_of(first, races, result)

  var tally = Tally { friend, points: [], wins: 0, written: 0 }
  for i, heat in races {
    potato = heats.potato_of(first, friend, i + 1)
    tally.points.push(points_in(heat, potato))
    if potato == heat.winner { tally.wins += 1 }
    tally.written += heat.plants[potato].lettering.size
  }

  tally
}

fn Tally.merit(self) -> (Int, Int, Int) { (@total(), @wins, @written) }

fn rank(tallies: [Tally]) -> List<Standing> {
  claim is_permutation(result.map(it => it.tally), tallies) and are_ranked(result)

  var ranked = tallies.map(tally => {
    Standing { place: 1 + tallies.count(it => it.merit() > tally.merit()), tally }
  })

  spec placed = ranked
  ranked.sort_by(it => (it.place, it.tally.friend))
  prove every tally in tallies {
    tallies.count(it => it.merit() > tally.merit()) == tallies.count(it => is_ahead(it, tally))
  } by {
    count_same(tallies, it => it.merit() > tally.merit(), it => is_ahead(it, tally))
  }

  prove placed.map(it => it.tally) == tallies
  prove every tally in tallies {
    tallies.count(it => is_ahead(it, tally)) == placed.count(it => is_ahead(it.tally, tally))
  }

  ranked
}
