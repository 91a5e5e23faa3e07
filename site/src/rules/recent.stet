// Which races are on the list of recent ones.
import json { Json }
import ./link
import ./setup { Setup }

// This many finished races are kept, and as many that were set aside before they finished.
const most_kept = 8

// `winner` is a position in the lineup, and is none until the win has been seen. Each time that a
// race is seen, it gets a higher number than any other has.
pub data PastRace { setup: Setup, winner: Int?, first_seen: u32, last_seen: u32 }
  where link.is_allowed(setup) and 0 <= (winner else 0) < setup.potatoes.size

PastRace is Json { is_saved = true }

pub fn PastRace.is_finished(self) -> Bool { @winner is not none }

// Returns the races of each kind that were seen last. If one is there twice, its finish is kept.
pub fn latest(races: [PastRace]) -> List<PastRace> {
  var kept = List<PastRace>()
  for race in races.sorted_by(it => (not it.is_finished(), -Int(it.last_seen))) {
    has_room = kept.count(it => it.is_finished() == race.is_finished()) < most_kept
    if has_room and entry_for(kept, race.setup) is none { kept.push(race) }
  }

  kept
}

pub fn entry_for(races: [PastRace], setup: Setup) -> PastRace? {
  races.first_where(it => it.setup.is_same_race(setup))
}

// Lists a race, or brings its entry up to date.
pub fn after_seeing(races: [PastRace], setup: Setup, winner: Int?) -> List<PastRace> {
  earlier = entry_for(races, setup)
  highest = races.map(it => it.last_seen).max() else 0

  // Only a number that was stored by hand has no next, and it mustn't stop races being listed.
  now = highest.checked_add(1) else highest
  race = PastRace {
    setup,
    winner: winner else earlier?.winner,
    first_seen: earlier?.first_seen else now,
    last_seen: now,
  }

  latest([race] + races.filter(it => not it.setup.is_same_race(setup)))
}
