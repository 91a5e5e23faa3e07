// What's said about a race while it runs, and afterward.
import ./rules/contest { Contest }
import ./rules/heats
import ./rules/plant { Plant }
import ./rules/race { Race }
import ./rules/ration { climb_length }
import ./rules/setup { Setup }
import ./rules/standings { Standing, Tally }

// The least time between a remark about a cut and any other remark, in milliseconds.
const reading_time = 1800

// A potato is given by its position in the lineup, so that it can be renamed during the race.
pub type Event =
  | start
  | cut(taker: Int, loser: Int, letter: Char)
  | runs_dry(potato: Int)
  | phrase_full
  | stalls(potato: Int, short_by: Int)
  | wins(potato: Int)

pub data Remark { time: Int, event: Event }

// Returns the remarks in order. There are too many cuts to call them all.
pub fn remarks(race: Race, letters: [Char]) -> List<Remark> {
  var said: List<Remark> = [Remark { time: 0, event: :start }]
  for potato, plant in race.plants {
    if potato != race.winner and collapse(potato, plant) is some(remark) { said.push(remark) }
  }

  said.push(Remark { time: race.phrase_full_at, event: :phrase_full })
  said.push(Remark { time: race.won_at, event: :wins(race.winner) })
  for cut in race.cuts {
    if said.all(other => (other.time - cut.time).abs() >= reading_time) {
      said.push(Remark { time: cut.time, event: :cut(cut.taker, cut.loser, letters[cut.letter]) })
    }
  }

  said.sorted_by(remark => remark.time)
}

fn collapse(potato: Int, plant: Plant) -> Remark? {
  if plant.flesh > 0 { return none }
  if plant.climb.last() is some(step) {
    return Remark { time: step.end, event: :stalls(potato, climb_length - plant.climb.size) }
  }

  last = plant.lettering.last() else panic("a root alone never uses up a potato")
  Remark { time: last.end, event: :runs_dry(potato) }
}

pub fn Event.sentence(self, names: [Text]) -> Text {
  match self {
    :start => "And they're off!"
    :cut(taker, loser, letter) => "{names[taker]} cuts {names[loser]} off in the “{letter}”."
    :runs_dry(potato) => "{names[potato]} has nothing left for the climb."
    :phrase_full => "The phrase is full. Bolt for the keyhole!"
    :stalls(potato, short_by) => "{names[potato]} stalls {tiles(short_by)} short!"
    :wins(potato) => "{names[potato]} wins, and bursts into leaf!"
  }
}

// Says how a potato's race ended, once it has.
pub fn outcome(race: Race, potato: Int, now: Int) -> Text? {
  plant = race.plants[potato]
  gap = tiles(climb_length - plant.climb.size)
  if potato != race.winner and collapse(potato, plant) is some(remark) and remark.time <= now {
    return if plant.climb.is_empty() { "ran dry" } else { "stalled {gap} short" }
  }

  if now < race.won_at { return none }
  if potato == race.winner { "reached the light" } else { "beaten by {gap}" }
}

pub fn heat(contest: Contest) -> Text { "Heat {contest.heat()} of {heats.count(contest.setup)}" }

pub fn points_by_heat(tally: Tally) -> Text {
  if tally.points.is_empty() { "–" } else { tally.points.map(it => "{it}").join("+") }
}

pub fn standing(name: Str, it: Standing) -> Text {
  total = it.tally.total().with_noun("point", "points")
  points = if it.tally.points.size > 1 { "{total} ({points_by_heat(it.tally)})" } else { total }
  "{it.place}. {name} · {points} · wrote {tiles(it.tally.written)}"
}

pub fn celebration(first: Setup, champions: [Int]) -> Text {
  "{listed(first, champions)} {if champions.size == 1 { "wins" } else { "share" }} the match!"
}

// Gives "A", "A and B" or "A, B and C".
pub fn listed(first: Setup, friends: [Int]) -> Text {
  names = friends.map(it => first.potatoes[it].label())
  last = names.size - 1
  if last == 0 { names[0] } else { "{names[..last].join(", ")} and {names[last]}" }
}

pub fn tiles(count: Int) -> Text { count.with_noun("tile", "tiles") }
