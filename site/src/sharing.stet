// Keeps the race in the page's address, so that it survives a reload and can be sent to a friend.
import browser
import icons { Icon }
import router
import widgets/toasts
import ./game
import ./rules/link
import ./rules/setup { Setup }

task keep_address {
  restart on game.setup

  // Browsers limit how often the address may change, and a held arrow key would pass that.
  await sleep(300ms)
  if game.setup != Setup.opening() or router.query("race") is not none { update_address() }
}

task report_bad_link {
  if router.query("race") is some(code) and link.decode(code) is none {
    toasts.show("That link's race couldn't be read, so here's a fresh one.", kind: :warning)
  }
}

pub view LinkButton() {
  <button
    class="icon"
    aria-label="Copy a link to this race"
    title="Copy a link to this race"
    on.click={await copy_link()}
  >
    <Icon name={icons.link}/>
  </button>
}

fn update_address() { router.replace("?race={link.encode(game.setup)}") }

fn copy_link() {
  update_address()
  if await Clipboard.write(window.location.href) {
    toasts.show("Link copied. It replays this very race.", kind: :success)
  } else {
    toasts.show(
      "This browser wouldn't copy it, but the link is in the address bar.",
      kind: :warning,
    )
  }
}
