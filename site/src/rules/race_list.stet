// Which races are on the list of recent ones. Here, a whole match counts as one race.
import json { Json }
import ./contest { Contest, Progress }
import ./heats
import ./identity { Identity }
import ./link
import ./setup { Setup }

// This many finished races are kept, and as many that were set aside before they finished.
const most_kept = 8

// `winner` is a position in the lineup, and is none until the win has been seen. Each time that a
// race is seen, it gets a higher number than any other has.
//
// A match has a `progress`. Its `winner` is its first champion, and `tied_with` has any others.
pub data PastRace {
  setup: Setup,
  winner: Int?,
  first_seen: u32,
  last_seen: u32,
  progress: Progress? = none,
  tied_with: List<Int> = [],
}
  where link.is_allowed(setup)
    and 0 <= (winner else 0) < setup.potatoes.size
    and if progress is some(it) {
      fits_match(setup, it, winner, tied_with)
    } else {
      tied_with.is_empty()
    }

// A match has champions just when all its heats have counted, and then it's at its last heat.
fn fits_match(first: Setup, progress: Progress, winner: Int?, tied_with: [Int]) -> Bool {
  last = heats.count(first)
  progress.is_within(first) and match winner {
    none => progress.counted < last and tied_with.is_empty()
    some(champion) => progress == Progress { heat: last, counted: last }
      and tied_with.all(it => champion < it < first.potatoes.size)
  }
}

PastRace is Json { is_saved = true }

pub fn PastRace.is_finished(self) -> Bool { @winner is not none }
pub fn PastRace.contest(self) -> Contest { Contest { setup: @setup, progress: @progress } }

pub fn PastRace.winners(self) -> List<Int> {
  if @winner is some(winner) { [winner] + @tied_with } else { [] }
}

// Settling a race's potatoes is too slow to do for every comparison, so its identity is kept.
pub type Listing { pub readonly race: PastRace, pub readonly identity: Identity }
  claim @identity == Identity(@race.setup, @race.progress is not none)
  claim @identity.is_match == (@race.progress is not none)

// The identity is taken from one of `known` if it can be.
pub fn Listing.new(race: PastRace, known: [Listing]) -> Listing {
  claim result.race == race

  Listing { race, identity: identify(race.contest(), known) }
}

fn identify(contest: Contest, known: [Listing]) -> Identity {
  claim result == Identity(contest.setup, contest.is_match())
  claim result.is_match == contest.is_match()

  for it in known {
    if it.race.setup == contest.setup and it.identity.is_match == contest.is_match() {
      return it.identity
    }
  }

  Identity(contest.setup, contest.is_match())
}

fn Listing.is_finished(self) -> Bool { @race.is_finished() }

// A match that has been decided comes back at its last heat, whichever was on show.
fn progress_to_keep(contest: Contest) -> Progress? {
  last = heats.count(contest.setup)
  if contest.is_decided() { Progress { heat: last, counted: last } } else { contest.progress }
}

// A race is dropped only for eight of its own kind, none of which was seen longer ago.
spec fn is_kept_or_crowded_out(listing: Listing, kept: [Listing]) -> Bool {
  (any it in kept { it.identity == listing.identity })
    or (kept.count(it => it.is_finished() == listing.is_finished()) >= 8 and every it in kept {
      it.is_finished() != listing.is_finished() or it.race.last_seen >= listing.race.last_seen
    })
}

// Returns the races of each kind that were seen last. If one is there twice, its finish is kept.
pub fn latest(listings: [Listing]) -> List<Listing> {
  claim every it in result { listings.has(it) }
  claim result.count(it => it.is_finished()) <= 8 and result.count(it => not it.is_finished()) <= 8
  claim every later in 0..result.size {
    every earlier in 0..later { result[earlier].identity != result[later].identity }
  }

  claim every it in listings { is_kept_or_crowded_out(it, result) }

  in_order = listings.sorted_by(it => (not it.is_finished(), -Int(it.race.last_seen)))
  var kept = List<Listing>()
  for i, listing in in_order {
    invariant every it in kept { in_order[..i].has(it) }
    invariant every it in in_order[..i] { is_kept_or_crowded_out(it, kept) }

    has_room = kept.count(it => it.is_finished() == listing.is_finished()) < most_kept
    if has_room and entry_for(kept, listing.identity) is none { kept.push(listing) }
  }

  kept
}

pub fn entry_for(listings: [Listing], identity: Identity) -> PastRace? {
  listings.first_where(it => it.identity == identity)?.race
}

spec fn is_last_seen(last: Listing, listings: [Listing]) -> Bool {
  every it in listings { it == last or it.race.last_seen < last.race.last_seen }
}

// Lists a race, or brings its entry up to date. There are no `winners` until it has been won.
pub fn after_seeing(listings: [Listing], contest: Contest, winners: [Int]) -> List<Listing> {
  spec seen = Identity(contest.setup, contest.is_match())
  claim if every it in listings { it.race.last_seen < u32.max_value() } {
    any it in result {
      it.race.setup == contest.setup
        and it.identity == seen
        and (every other in listings { other.race.last_seen < it.race.last_seen })
        and (winners.is_empty() or it.race.winners() == winners)
        and (it.is_finished() or it.race.progress == contest.progress)
    }
  }

  claim every it in result {
    (it.race.setup == contest.setup and it.identity == seen) or listings.has(it)
  }

  claim every it in listings { it.identity == seen or is_kept_or_crowded_out(it, result) }

  // The race that was seen last, such as an entry that has just been pressed, is never pushed out.
  claim every last in listings {
    if is_last_seen(last, listings) and last.identity != seen {
      any it in result { it.identity == last.identity }
    }
  }

  identity = identify(contest, listings)
  earlier = entry_for(listings, identity)
  highest = listings.map(it => it.race.last_seen).max() else 0

  // Only a number that was stored by hand has no next, and it mustn't stop races being listed.
  now = highest.checked_add(1) else highest
  race = if winners.is_empty() and earlier is some(it) and it.is_finished() {
    PastRace { ..it, setup: contest.setup, last_seen: now }
  } else {
    PastRace {
      setup: contest.setup,
      winner: winners.first(),
      first_seen: earlier?.first_seen else now,
      last_seen: now,
      progress: progress_to_keep(contest),
      tied_with: if winners.is_empty() { [] } else { winners[1..] },
    }
  }

  all = [Listing { race, identity }] + listings.filter(it => it.identity != identity)
  kept = latest(all)
  prove is_kept_or_crowded_out(all[0], kept)
  prove every it in kept {
    it == all[0] or (listings.has(it) and it.identity != identity)
  }

  proof one_race_fills_one_place(kept, identity, true)
  proof one_race_fills_one_place(kept, identity, false)

  kept
}

proof fn one_race_fills_one_place(kept: [Listing], identity: Identity, is_finished: Bool) {
  require every later in 0..kept.size {
    every earlier in 0..later { kept[earlier].identity != kept[later].identity }
  }

  claim if every it in kept { it.is_finished() != is_finished or it.identity == identity } {
    kept.count(it => it.is_finished() == is_finished) <= 1
  }

  if kept.size > 0 {
    one_race_fills_one_place(kept[..kept.size - 1], identity, is_finished)
  }
}
