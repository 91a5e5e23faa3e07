// The page's state. Only the contest is stored, and the race on show follows from it.
import ./address
import ./art/actor
import ./playback
import ./rules/race as race_rules
import ./rules/cellar { Cellar }
import ./rules/contest as contests { Contest }
import ./rules/heats
import ./rules/identity { Identity }
import ./rules/list_updates { Typed }
import ./rules/phrase { Phrase, first_characters, max_characters }
import ./rules/placement { Entrant }
import ./rules/arranging
import ./rules/setup { Seed, Setup, Spot, max_name_length, max_seed }
import ./rules/standings as scoring { Standing }
import ./rules/variety { Variety }

pub var contest = address.read() else Contest { setup: Setup.opening() }

// The list goes by this when it decides whose names and which spelling to keep.
pub var typed = Typed {}

pub live is_match = @contest.is_match()
pub live setup = @contest.on_show()

live phrase_text = @setup.phrase
live phrase = Phrase(@phrase_text)
live seed = @setup.seed
live rivals = @setup.potatoes.size

pub live names = @setup.names()
pub live cellar = Cellar(@phrase, @rivals)
pub live entrants = placement.settle(@cellar, @setup.potatoes)
pub live identity = Identity.of_settled(@contest.setup, @is_match, @phrase, @entrants)
pub live race = race_rules.run(@cellar, @entrants, @seed)
pub live actors = actor.cast(@cellar, @entrants, @race)
pub live running_time = actor.running_time(@race)
pub live can_race = not @cellar.grooves.is_empty()

// A match's heats are all worked out as it begins, so that counting one doesn't hold up a frame.
live first_heat = if @is_match { some(@contest.setup) } else { none }
live heat_races = @first_heat.map(it => scoring.run_heats(it, @cellar, @entrants)) else []

pub live standings = standings_after(@contest.counted())
pub live champions = if @contest.is_decided() { scoring.leaders(@standings) } else { [] }

// The race is won when a sprout touches the keyhole, and over once its leaves have opened.
pub live is_won = playback.now >= @race.won_at
pub live is_over = playback.now >= @running_time

task count_heat {
  run while @is_won

  @contest.count_heat()
}

pub fn standings_after(heat: Int) -> List<Standing> {
  scoring.after(@contest.setup, @heat_races[..heat])
}

pub fn play_or_pause() {
  if playback.is_playing { return playback.pause_at(playback.now) }
  if @is_over { playback.pause_at(0) }
  playback.play_until(@running_time)
}

pub fn race_again() {
  reseed()
  play_or_pause()
}

// Returns false if the race on show can't begin one.
pub fn play_match() -> Bool {
  if not heats.can_start(@setup) { return false }
  restore(Contest.new_match(@setup))
  true
}

pub fn play_heat(heat: Int) {
  playback.pause_at(0)
  @contest.show(heat)
  play_or_pause()
}

pub fn leave_match() { restore(Contest { setup: @contest.setup }) }

pub fn bring_back(listed: Contest) {
  @typed = @typed.after_bringing_back(@contest.setup, listed.setup)
  restore(listed)
}

// Picks any seed but the present one.
pub fn reseed() {
  set_seed((@seed + Random.below(max_seed - 1)) % max_seed + 1)
}

// A name has no effect on the race, so this is the one change that doesn't rewind it.
pub fn rename(position: Int, name: Str) {
  if @is_match { return }
  @contest.setup.potatoes[position].name = first_characters(name, max_name_length)
  @typed.name = true
}

// A link with a longer phrase would be refused.
pub fn set_phrase(text: Str) {
  change(it => it.phrase = first_characters(text, max_characters))
  @typed.phrase = true
}

pub fn set_seed(new_seed: Seed) { change(it => it.seed = new_seed) }
pub fn add_potato(spot: Spot) { change(it => arranging.add(edit it, spot)) }
pub fn remove_potato(position: Int) { change(it => arranging.remove(edit it, position)) }

pub fn set_variety(position: Int, variety: Variety) {
  change(it => arranging.change_variety(edit it, position, variety))
}

pub fn move_potato(moved: Entrant) {
  change(it => arranging.move(edit it, @cellar, @entrants, moved))
}

fn restore(other: Contest) {
  playback.pause_at(0)
  @contest = other
}

fn change(edit_setup: fn(edit Setup)) {
  if @is_match { return }
  var changed = @setup
  edit_setup(edit changed)
  if changed != @setup { restore(Contest { setup: changed }) }
}
