// Starts and leaves a match, and says which heat is on show.
import icons { Icon }
import ./commentary
import ./game
import ./rules/heats

pub view MatchButton() {
  var was_refused = false

  fn press() {
    @was_refused = not heats.has_own_names(game.setup)
    if game.is_match { game.leave_match() } else { game.play_match() }

    // On a phone, this button is a long way below the cellar.
    if not @was_refused { Window.scroll_into_view("arena") }
  }

  <div class="match">
    <button disabled={not game.can_race} on.click={press()}>
      if game.is_match {
        <Icon name={icons.log_out}/>"Leave the match"
      } else {
        <Icon name={icons.trophy}/>"Play a match"
      }
    </button>
    if @was_refused and not heats.has_own_names(game.setup) {
      <small class="problem" role="alert">"Give every potato its own name first."</small>
    } else if game.is_match {
      <small>"Until then, nothing can be changed."</small>
    } else {
      <small>"Everyone gets a turn on every potato."</small>
    }
  </div>
}

pub view HeatBanner() {
  <p class="heat" role="status"><span>{commentary.heat(game.contest)}</span></p>
}
