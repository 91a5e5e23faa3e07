// The heats of a match, which all follow from the first.
//
// Heats are numbered from 1. A friend is known by their position in the first heat's lineup.
import unicode
import ./phrase
import ./setup { Potato, Seed, Setup, max_seed, most_potatoes }

pub type Heat = Int where 1 <= it <= most_potatoes

pub fn count(first: Setup) -> Heat {
  if first.potatoes.size == 2 { 4 } else { first.potatoes.size }
}

// Returns the position in the lineup of the potato that a friend races.
pub fn potato_of(first: Setup, friend: Int, heat: Heat) -> Int {
  (friend + heat - 1).floor_mod(first.potatoes.size)
}

pub fn seed_of(first: Setup, heat: Heat) -> Seed { (first.seed + heat - 2) % max_seed + 1 }

// Returns a heat as the ordinary race that it is.
pub fn setup_of(first: Setup, heat: Heat) -> Setup {
  claim result.phrase == first.phrase and result.potatoes.size == first.potatoes.size
  claim every i, potato in first.potatoes {
    result.potatoes[i].variety == potato.variety and result.potatoes[i].spot == potato.spot
  }

  // The standings credit each friend with the potato that has their name on it.
  claim every friend, potato in first.potatoes {
    result.potatoes[potato_of(first, friend, heat)].name == potato.name
  }

  rivals = first.potatoes.size
  potatoes = List.filled_by(rivals, i => {
    Potato { ..first.potatoes[i], name: first.potatoes[(i - heat + 1).floor_mod(rivals)].name }
  })

  Setup { ..first, seed: seed_of(first, heat), potatoes }
}

pub fn has_own_names(first: Setup) -> Bool {
  keys = first.potatoes.map(it => unicode.name_key(it.name))
  keys.all(key => not key.is_empty() and keys.count(other => other == key) == 1)
}

pub fn can_start(first: Setup) -> Bool {
  has_own_names(first) and not phrase.spell(first.phrase).text.is_empty()
}

pub proof fn begins_with_the_race_on_show(first: Setup) { claim setup_of(first, 1) == first }

pub proof fn moves_on_by_one(first: Setup, heat: Heat) {
  require heat < count(first)

  spec before = setup_of(first, heat)
  spec after = setup_of(first, heat + 1)
  claim after.seed == if before.seed == 9999 { 1 } else { before.seed + 1 }
  claim every i, potato in before.potatoes {
    after.potatoes[if i == before.potatoes.size - 1 { 0 } else { i + 1 }].name == potato.name
  }
}

// In a whole match, every friend races every potato equally often.
pub proof fn gives_equal_turns(first: Setup, friend: Int, potato: Int) {
  require 0 <= friend < first.potatoes.size and 0 <= potato < first.potatoes.size
  claim [1, 2, 3, 4, 5].count(it => it <= count(first) and potato_of(first, friend, it) == potato)
    == if first.potatoes.size == 2 { 2 } else { 1 }
}
