// Starts a match, and says which heat is on show and who has won.
import icons { Icon }
import ./commentary
import ./game
import ./rules/heats

pub view MatchButton() {
  var was_refused = false

  <div class="match">
    <button disabled={not game.can_race} on.click={@was_refused = not game.play_match()}>
      <Icon name={icons.trophy}/>"Play a match"
    </button>
    if @was_refused and not heats.has_own_names(game.setup) {
      <small class="problem" role="alert">"Give every potato its own name first."</small>
    } else {
      <small>"Everyone races every potato."</small>
    }
  </div>
}

// Each scroll goes only as far as it must. The first brings in the captions and buttons, which
// scrolling to the cellar alone could leave below the window. If they don't all fit, it can leave
// the keyhole above the window. The second then comes back for that, and so it's the last row of
// buttons that stays out of view.
pub fn bring_into_view() {
  Window.scroll_into_view("arena")
  Window.scroll_into_view("cellar")
}

pub view HeatBanner() {
  // On a phone, the button that led here may be a long way below the cellar.
  task show_cellar {
    restart on game.contest.setup, game.contest.heat()

    bring_into_view()
  }

  <p class="heat" role="status">
    <span>{commentary.heat(game.contest)}</span>
    if game.contest.is_decided() {
      <strong>
        <Icon name={icons.trophy}/>{commentary.celebration(game.contest.setup, game.champions)}
      </strong>
    }
  </p>
}
