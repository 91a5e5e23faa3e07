// The controls that start, pause and scrub through the race.
import icons { Icon }
import ./game
import ./playback
import ./poster_button { PosterButton }
import ./sharing { LinkButton }

pub view Transport() {
  <div class="transport">
    <button class="primary" disabled={not game.can_race} on.click={game.play_or_pause()}>
      if playback.is_playing {
        <Icon name={icons.pause}/>"Pause"
      } else if game.is_over {
        <Icon name={icons.rotate_ccw}/>"Replay"
      } else {
        <Icon name={icons.play}/>
        if playback.has_begun { "Carry on" } else { "Start the race" }
      }
    </button>
    <input
      type="range"
      aria-label="Time in the race"
      aria-valuetext="{playback.now / 1000} seconds"
      disabled={not game.can_race}
      min="0"
      max={game.running_time}
      step="100"
      value={playback.now}
      on.input={playback.pause_at(value)}
    />
    if game.is_match {
      next = game.contest.heat() + 1
      <button disabled={not game.contest.can_show(next)} on.click={game.play_heat(next)}>
        <Icon name={icons.skip_forward}/>"Next heat"
      </button>
    } else {
      <button
        data-tip="The same potatoes, with a new seed"
        disabled={not playback.has_begun}
        on.click={game.race_again()}
      >
        <Icon name={icons.dices}/>"Race again"
      </button>
    }
    <PosterButton/>
    <LinkButton/>
  </div>
}
