// An ordinary race, or a match and how far it has got.
import json { Json }
import ./heats { Heat }
import ./setup { Potato, Setup }

// `heat` is the one on show. Heats count in order, so the first `counted` of them have.
pub data Progress { heat: Heat, counted: Int }

// The controls can't get past a heat that hasn't counted.
pub fn Progress.is_within(self, first: Setup) -> Bool {
  @heat <= heats.count(first) and @heat - 1 <= @counted <= heats.count(first)
}

// A match has a `progress`, and its `setup` is that of its first heat.
pub data Contest { setup: Setup, progress: Progress? = none }
  where if progress is some(it) { it.is_within(setup) } else { true }

Contest is Json

pub fn Contest.new_match(first: Setup) -> Contest {
  Contest { setup: first, progress: Progress { heat: 1, counted: 0 } }
}

// A match goes back to heat 1 with nothing counted, and an ordinary race is as it was.
pub fn Contest.restarted(self) -> Contest {
  if @is_match() { Contest.new_match(@setup) } else { self }
}

pub fn Contest.is_match(self) -> Bool { @progress is not none }
pub fn Contest.heat(self) -> Heat { @progress?.heat else 1 }
pub fn Contest.counted(self) -> Int { @progress?.counted else 0 }
pub fn Contest.on_show(self) -> Setup { heats.setup_of(@setup, @heat()) }

pub fn Contest.is_at_last_heat(self) -> Bool { @heat() == heats.count(@setup) }
pub fn Contest.is_decided(self) -> Bool { @counted() == heats.count(@setup) }

// Returns the potato that a friend has in the heat on show.
pub fn Contest.potato_of(self, friend: Int) -> Potato {
  @on_show().potatoes[heats.potato_of(@setup, friend, @heat())]
}

// Notes that the winner of the heat on show has touched the keyhole.
pub fn Contest.count_heat(edit self) {
  claim @setup == old @setup and @heat() == old @heat() and @is_match() == old @is_match()

  // The heat on show has now counted, none has been undone, and no other has been given away.
  claim every heat in 1..=5 {
    (heat <= @counted()) == (heat <= old @counted() or (@is_match() and heat == @heat()))
  }

  if @is_match() {
    @progress = Progress { heat: @heat(), counted: max(@counted(), @heat()) }
  }
}

pub fn Contest.can_show(self, heat: Int) -> Bool {
  @is_match() and 1 <= heat <= min(@counted() + 1, heats.count(@setup))
}

pub fn Contest.show(edit self, heat: Int) {
  require @can_show(heat)
  claim @setup == old @setup and @heat() == heat and @counted() == old @counted()

  @progress = Progress { heat, counted: @counted() }
}
