// The page's state. Only the setup is stored, and the race follows from it.
import ./art/actor
import ./playback
import ./rules/race as race_rules
import ./rules/cellar { Cellar }
import ./rules/phrase { Phrase }
import ./rules/placement
import ./rules/setup { Setup }

pub var setup = Setup.opening()

live typed = @setup.phrase
live seed = @setup.seed
live rivals = @setup.potatoes.size

pub live cellar = Cellar(Phrase(@typed), @rivals)
pub live entrants = placement.settle(@cellar, @setup.potatoes)
pub live race = race_rules.run(@cellar, @entrants, @seed)
pub live actors = actor.cast(@cellar, @entrants, @race)
pub live running_time = actor.running_time(@race)
pub live is_over = playback.now >= @running_time

pub fn play_or_pause() {
  if playback.is_playing { return playback.pause_at(playback.now) }
  if @is_over { playback.pause_at(0) }
  playback.play_until(@running_time)
}
