// Which races are on the list of recent ones.
import json { Json }
import ./link
import ./setup { Setup }

// This many finished races are kept, and as many that were set aside before they finished.
const most_kept = 8

// `winner` is a position in the lineup, and is none until the win has been seen. Each time that a
// race is seen, it gets a higher number than any other has.
pub data PastRace { setup: Setup, winner: Int?, first_seen: u32, last_seen: u32 }
  where link.is_allowed(setup) and 0 <= (winner else 0) < setup.potatoes.size

PastRace is Json { is_saved = true }

pub fn PastRace.is_finished(self) -> Bool { @winner is not none }

// A race is dropped only for eight of its own kind, none of which was seen longer ago.
spec fn is_kept_or_crowded_out(race: PastRace, kept: [PastRace]) -> Bool {
  (any it in kept { it.setup.is_same_race(race.setup) })
    or (kept.count(it => it.is_finished() == race.is_finished()) >= 8 and every it in kept {
      it.is_finished() != race.is_finished() or it.last_seen >= race.last_seen
    })
}

// Returns the races of each kind that were seen last. If one is there twice, its finish is kept.
pub fn latest(races: [PastRace]) -> List<PastRace> {
  claim every race in result { races.has(race) }
  claim result.count(it => it.is_finished()) <= 8 and result.count(it => not it.is_finished()) <= 8
  claim every later in 0..result.size {
    every earlier in 0..later { not result[earlier].setup.is_same_race(result[later].setup) }
  }

  claim every race in races { is_kept_or_crowded_out(race, result) }

  in_order = races.sorted_by(it => (not it.is_finished(), -Int(it.last_seen)))
  var kept = List<PastRace>()
  for i, race in in_order {
    invariant every it in kept { in_order[..i].has(it) }
    invariant every it in in_order[..i] { is_kept_or_crowded_out(it, kept) }

    has_room = kept.count(it => it.is_finished() == race.is_finished()) < most_kept
    if has_room and entry_for(kept, race.setup) is none { kept.push(race) }
  }

  kept
}

pub fn entry_for(races: [PastRace], setup: Setup) -> PastRace? {
  races.first_where(it => it.setup.is_same_race(setup))
}

// Lists a race, or brings its entry up to date.
pub fn after_seeing(races: [PastRace], setup: Setup, winner: Int?) -> List<PastRace> {
  claim if every it in races { it.last_seen < u32.max_value() } {
    any it in result {
      it.setup == setup and (winner is none or it.winner == winner)
    }
  }

  claim every it in result { it.setup == setup or races.has(it) }
  claim every it in races {
    it.setup.is_same_race(setup) or is_kept_or_crowded_out(it, result)
  }

  earlier = entry_for(races, setup)
  highest = races.map(it => it.last_seen).max() else 0

  // Only a number that was stored by hand has no next, and it mustn't stop races being listed.
  now = highest.checked_add(1) else highest
  race = PastRace {
    setup,
    winner: winner else earlier?.winner,
    first_seen: earlier?.first_seen else now,
    last_seen: now,
  }

  all = [race] + races.filter(it => not it.setup.is_same_race(setup))
  kept = latest(all)
  prove is_kept_or_crowded_out(all[0], kept)
  prove every it in kept {
    it == all[0] or (races.has(it) and not it.setup.is_same_race(setup))
  }

  kept
}
