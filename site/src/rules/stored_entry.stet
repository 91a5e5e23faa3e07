// An entry of the list, in the form that's kept on the device. Only reading and writing use it.
import json { Json }
import ./contest { Contest, Progress }
import ./heats
import ./link
import ./setup { Setup }

// Races were stored before there were matches, with just the first four fields, and they must still
// open. That's why a contest's `setup` and `progress` are apart here, and why its winners are split
// into the first, `winner`, and any other champions, `tied_with`.
pub data StoredEntry {
  setup: Setup,
  winner: Int?,
  first_seen: u32,
  last_seen: u32,
  progress: Progress? = none,
  tied_with: List<Int> = [],
}
  where link.is_allowed(setup)
    and 0 <= (winner else 0) < setup.potatoes.size
    and if progress is some(it) {
      fits_match(setup, it, winner, tied_with)
    } else {
      tied_with.is_empty()
    }

// A match has champions just when all its heats have counted, and then it's at its last heat.
fn fits_match(first: Setup, progress: Progress, winner: Int?, tied_with: [Int]) -> Bool {
  last = heats.count(first)
  progress.is_within(first) and match winner {
    none => progress.counted < last and tied_with.is_empty()
    some(champion) => progress == Progress { heat: last, counted: last }
      and tied_with.all(it => champion < it < first.potatoes.size)
  }
}

StoredEntry is Json { is_saved = true }

pub fn StoredEntry.contest(self) -> Contest { Contest { setup: @setup, progress: @progress } }

pub fn StoredEntry.winners(self) -> List<Int> {
  if @winner is some(winner) { [winner] + @tied_with } else { [] }
}
