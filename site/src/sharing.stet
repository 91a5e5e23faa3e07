// Keeps the race or match in the page's address, so that it survives a reload and can be sent on.
import browser
import icons { Icon }
import router
import widgets/toasts
import ./game
import ./rules/contest { Contest }
import ./rules/link
import ./rules/setup { Setup }

task keep_address {
  restart on game.contest

  has_code = router.query("race") is not none or router.query("match") is not none
  if has_code and game.contest_in_address() is none {
    toasts.show("That link's race couldn't be read, so here's a fresh one.", kind: :warning)
  }

  if has_code or game.contest != Contest { setup: Setup.opening() } { update_address() }
}

pub view LinkButton() {
  live label = if game.is_match { "Copy a link to this match" } else { "Copy a link to this race" }

  <button class="icon" aria-label={@label} data-tip={@label} on.click={await copy_link()}>
    <Icon name={icons.link}/>
  </button>
}

fn update_address() {
  if game.is_match {
    router.replace("?match={link.encode_match(game.contest)}")
  } else {
    router.replace("?race={link.encode(game.setup)}")
  }
}

fn copy_link() {
  update_address()
  (query, success, failure) = if game.is_match {
    (
      "match={link.encode_match(Contest.new_match(game.contest.setup))}",
      "Link copied. It opens this match at heat 1, and spoils nothing.",
      "This browser wouldn't copy it. The address bar has a link, but that shows the standings.",
    )
  } else {
    (
      "race={link.encode(game.setup)}",
      "Link copied. It replays this very race.",
      "This browser wouldn't copy it, but the link is in the address bar.",
    )
  }

  // The address itself can trail a burst of changes, since browsers limit how often it changes.
  page = window.location.origin + window.location.pathname
  if await Clipboard.write("{page}?{query}") {
    toasts.show(success, kind: :success)
  } else {
    toasts.show(failure, kind: :warning)
  }
}
