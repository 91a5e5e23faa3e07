// Which races are on the list of recent ones. Here, a whole match counts as one race.
import json { Json }
import ./contest { Contest, Progress }
import ./heats
import ./link
import ./setup { Setup }

// This many finished races are kept, and as many that were set aside before they finished.
const most_kept = 8

// `winner` is a position in the lineup, and is none until the win has been seen. Each time that a
// race is seen, it gets a higher number than any other has.
//
// A match has a `progress`. Its `winner` is its first champion, and `tied_with` has any others.
pub data PastRace {
  setup: Setup,
  winner: Int?,
  first_seen: u32,
  last_seen: u32,
  progress: Progress? = none,
  tied_with: List<Int> = [],
}
  where link.is_allowed(setup)
    and 0 <= (winner else 0) < setup.potatoes.size
    and if progress is some(it) {
      fits_match(setup, it, winner, tied_with)
    } else {
      tied_with.is_empty()
    }

// A match has champions just when all its heats have counted, and then it's at its last heat.
fn fits_match(first: Setup, progress: Progress, winner: Int?, tied_with: [Int]) -> Bool {
  last = heats.count(first)
  progress.is_within(first) and match winner {
    none => progress.counted < last and tied_with.is_empty()
    some(champion) => progress == Progress { heat: last, counted: last }
      and tied_with.all(it => champion < it < first.potatoes.size)
  }
}

PastRace is Json { is_saved = true }

pub fn PastRace.is_finished(self) -> Bool { @winner is not none }
pub fn PastRace.contest(self) -> Contest { Contest { setup: @setup, progress: @progress } }

pub fn PastRace.winners(self) -> List<Int> {
  if @winner is some(winner) { [winner] + @tied_with } else { [] }
}

// A match is separate from its first heat as an ordinary race, and is the same however far it got.
pub fn PastRace.is_entry_for(self, contest: Contest) -> Bool {
  @setup.is_same_race(contest.setup) and (@progress is not none) == contest.is_match()
}

// A match that has been decided comes back at its last heat, whichever was on show.
fn progress_to_keep(contest: Contest) -> Progress? {
  last = heats.count(contest.setup)
  if contest.is_decided() { Progress { heat: last, counted: last } } else { contest.progress }
}

// A race is dropped only for eight of its own kind, none of which was seen longer ago.
spec fn is_kept_or_crowded_out(race: PastRace, kept: [PastRace]) -> Bool {
  (any it in kept { it.is_entry_for(race.contest()) })
    or (kept.count(it => it.is_finished() == race.is_finished()) >= 8 and every it in kept {
      it.is_finished() != race.is_finished() or it.last_seen >= race.last_seen
    })
}

// Returns the races of each kind that were seen last. If one is there twice, its finish is kept.
pub fn latest(races: [PastRace]) -> List<PastRace> {
  claim every race in result { races.has(race) }
  claim result.count(it => it.is_finished()) <= 8 and result.count(it => not it.is_finished()) <= 8
  claim every later in 0..result.size {
    every earlier in 0..later { not result[earlier].is_entry_for(result[later].contest()) }
  }

  claim every race in races { is_kept_or_crowded_out(race, result) }

  in_order = races.sorted_by(it => (not it.is_finished(), -Int(it.last_seen)))
  var kept = List<PastRace>()
  for i, race in in_order {
    invariant every it in kept { in_order[..i].has(it) }
    invariant every it in in_order[..i] { is_kept_or_crowded_out(it, kept) }

    has_room = kept.count(it => it.is_finished() == race.is_finished()) < most_kept
    if has_room and entry_for(kept, race.contest()) is none { kept.push(race) }
  }

  kept
}

pub fn entry_for(races: [PastRace], contest: Contest) -> PastRace? {
  races.first_where(it => it.is_entry_for(contest))
}

// Lists a race, or brings its entry up to date. There are no `winners` until it has been won.
pub fn after_seeing(races: [PastRace], contest: Contest, winners: [Int]) -> List<PastRace> {
  claim if every it in races { it.last_seen < u32.max_value() } {
    any it in result {
      it.setup == contest.setup
        and it.is_entry_for(contest)
        and (winners.is_empty() or it.winners() == winners)
        and (it.is_finished() or it.progress == contest.progress)
    }
  }

  claim every it in result {
    (it.setup == contest.setup and it.is_entry_for(contest)) or races.has(it)
  }

  claim every it in races {
    it.is_entry_for(contest) or is_kept_or_crowded_out(it, result)
  }

  earlier = entry_for(races, contest)
  highest = races.map(it => it.last_seen).max() else 0

  // Only a number that was stored by hand has no next, and it mustn't stop races being listed.
  now = highest.checked_add(1) else highest
  race = if winners.is_empty() and earlier is some(it) and it.is_finished() {
    PastRace { ..it, setup: contest.setup, last_seen: now }
  } else {
    PastRace {
      setup: contest.setup,
      winner: winners.first(),
      first_seen: earlier?.first_seen else now,
      last_seen: now,
      progress: progress_to_keep(contest),
      tied_with: if winners.is_empty() { [] } else { winners[1..] },
    }
  }

  all = [race] + races.filter(it => not it.is_entry_for(contest))
  kept = latest(all)
  prove is_kept_or_crowded_out(all[0], kept)
  prove every it in kept {
    it == all[0] or (races.has(it) and not it.is_entry_for(contest))
  }

  kept
}
