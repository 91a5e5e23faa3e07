// The list's entries, and which of them it keeps. Here, a whole match counts as one race.
import ./contest { Contest }
import ./identity { Identity }
import ./stored_entry { StoredEntry }

// This many finished races are kept, and as many that were left before they finished.
const most_kept = 8

// `winners` are positions in the lineup: a race's winner or a match's champions, and none until the
// finish has been seen. Each time that a race is seen, it gets a higher number than any other has.
pub type Entry {
  pub readonly contest: Contest,
  pub readonly winners: List<Int>,
  pub readonly first_seen: u32,
  pub readonly last_seen: u32,
  // Settling a race's potatoes is too slow to do for every comparison, so its identity is kept.
  pub readonly identity: Identity,
}
  claim @identity == Identity(@contest.setup, @contest.is_match())
  claim @identity.is_match == @contest.is_match()

pub fn Entry.is_finished(self) -> Bool { not @winners.is_empty() }

// The identity is taken from one of `known` if it can be.
pub fn Entry.from_stored(stored: StoredEntry, known: [Entry]) -> Entry {
  claim result.to_stored() == stored

  contest = stored.contest()
  Entry {
    identity: identify(contest, known),
    contest,
    winners: stored.winners(),
    first_seen: stored.first_seen,
    last_seen: stored.last_seen,
  }
}

pub fn Entry.to_stored(self) -> StoredEntry {
  claim result.contest() == @contest and result.winners() == @winners
  claim result.first_seen == @first_seen and result.last_seen == @last_seen

  StoredEntry {
    setup: @contest.setup,
    winner: @winners.first(),
    first_seen: @first_seen,
    last_seen: @last_seen,
    progress: @contest.progress,
    tied_with: if @is_finished() { @winners[1..] } else { [] },
  }
}

fn identify(contest: Contest, known: [Entry]) -> Identity {
  claim result == Identity(contest.setup, contest.is_match())
  claim result.is_match == contest.is_match()

  for it in known {
    if it.contest.setup == contest.setup and it.identity.is_match == contest.is_match() {
      return it.identity
    }
  }

  Identity(contest.setup, contest.is_match())
}

// A race is dropped only for eight of its own kind, none of which was seen longer ago.
spec fn is_kept_or_crowded_out(entry: Entry, kept: [Entry]) -> Bool {
  (any it in kept { it.identity == entry.identity })
    or (kept.count(it => it.is_finished() == entry.is_finished()) >= 8 and every it in kept {
      it.is_finished() != entry.is_finished() or it.last_seen >= entry.last_seen
    })
}

// Returns the races of each kind that were seen last. If one is there twice, its finish is kept.
pub fn latest(entries: [Entry]) -> List<Entry> {
  claim every it in result { entries.has(it) }
  claim result.count(it => it.is_finished()) <= 8 and result.count(it => not it.is_finished()) <= 8
  claim every later in 0..result.size {
    every earlier in 0..later { result[earlier].identity != result[later].identity }
  }

  claim every it in entries { is_kept_or_crowded_out(it, result) }

  in_order = entries.sorted_by(it => (not it.is_finished(), -Int(it.last_seen)))
  var kept = List<Entry>()
  for i, entry in in_order {
    invariant every it in kept { in_order[..i].has(it) }
    invariant every it in in_order[..i] { is_kept_or_crowded_out(it, kept) }

    has_room = kept.count(it => it.is_finished() == entry.is_finished()) < most_kept
    if has_room and find(kept, entry.identity) is none { kept.push(entry) }
  }

  kept
}

pub fn find(entries: [Entry], identity: Identity) -> Entry? {
  entries.first_where(it => it.identity == identity)
}

spec fn is_last_seen(last: Entry, entries: [Entry]) -> Bool {
  every it in entries { it == last or it.last_seen < last.last_seen }
}

// Lists a race as the one seen last, in place of any entry that it had.
pub fn after_seeing(entries: [Entry], contest: Contest, winners: [Int]) -> List<Entry> {
  spec seen = Identity(contest.setup, contest.is_match())
  claim if every it in entries { it.last_seen < u32.max_value() } {
    any it in result {
      it.contest == contest
        and it.winners == winners
        and it.identity == seen
        and (every other in entries { other.last_seen < it.last_seen })
    }
  }

  claim every it in result {
    (it.contest == contest and it.identity == seen) or entries.has(it)
  }

  claim every it in entries { it.identity == seen or is_kept_or_crowded_out(it, result) }

  // The race that was seen last, such as an entry that has just been pressed, is never pushed out.
  claim every last in entries {
    if is_last_seen(last, entries) and last.identity != seen {
      any it in result { it.identity == last.identity }
    }
  }

  identity = identify(contest, entries)
  highest = entries.map(it => it.last_seen).max() else 0

  // Only a number that was stored by hand has no next, and it mustn't stop races being listed.
  now = highest.checked_add(1) else highest
  first_seen = find(entries, identity)?.first_seen else now
  seen_now = Entry { contest, winners, first_seen, last_seen: now, identity }
  all = [seen_now] + entries.filter(it => it.identity != identity)
  kept = latest(all)
  prove is_kept_or_crowded_out(all[0], kept)
  prove every it in kept {
    it == all[0] or (entries.has(it) and it.identity != identity)
  }

  proof one_race_fills_one_place(kept, identity, true)
  proof one_race_fills_one_place(kept, identity, false)

  kept
}

// Marks an entry as the one seen last, and changes nothing else in it. Returns none if it has gone.
pub fn after_seeing_again(entries: [Entry], identity: Identity) -> List<Entry>? {
  entry = try find(entries, identity)
  after_seeing(entries, entry.contest, entry.winners)
}

proof fn one_race_fills_one_place(kept: [Entry], identity: Identity, is_finished: Bool) {
  require every later in 0..kept.size {
    every earlier in 0..later { kept[earlier].identity != kept[later].identity }
  }

  claim if every it in kept { it.is_finished() != is_finished or it.identity == identity } {
    kept.count(it => it.is_finished() == is_finished) <= 1
  }

  if kept.size > 0 {
    one_race_fills_one_place(kept[..kept.size - 1], identity, is_finished)
  }
}
