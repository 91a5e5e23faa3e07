// Keeps the race in the page's address, so that it survives a reload and can be sent to a friend.
import browser
import icons { Icon }
import router
import widgets/toasts
import ./game
import ./rules/link
import ./rules/setup { Setup }

task keep_address {
  restart on game.setup

  code = router.query("race")
  if code is some(given) and link.decode(given) is none {
    toasts.show("That link's race couldn't be read, so here's a fresh one.", kind: :warning)
  }

  if code is not none or game.setup != Setup.opening() { update_address() }
}

pub view LinkButton() {
  <button
    class="icon"
    aria-label="Copy a link to this race"
    data-tip="Copy a link to this race"
    on.click={await copy_link()}
  >
    <Icon name={icons.link}/>
  </button>
}

fn update_address() { router.replace("?race={link.encode(game.setup)}") }

fn copy_link() {
  update_address()

  // The address itself can trail a burst of changes, since browsers limit how often it changes.
  page = window.location.origin + window.location.pathname
  if await Clipboard.write("{page}?race={link.encode(game.setup)}") {
    toasts.show("Link copied. It replays this very race.", kind: :success)
  } else {
    toasts.show(
      "This browser wouldn't copy it, but the link is in the address bar.",
      kind: :warning,
    )
  }
}
