// Keeps the race or match in the page's address, so that it survives a reload and can be sent on.
import browser
import icons { Icon }
import widgets/toasts
import ./address
import ./game
import ./rules/contest { Contest }
import ./rules/setup { Setup }

task keep_address {
  restart on game.contest

  has_code = address.has_code()
  if has_code and address.read() is none {
    toasts.show("That link's race couldn't be read, so here's a fresh one.", kind: :warning)
  }

  if has_code or game.contest != Contest { setup: Setup.opening() } { address.write(game.contest) }
}

pub view LinkButton() {
  live label = if game.is_match { "Copy a link to this match" } else { "Copy a link to this race" }

  <button class="icon" aria-label={@label} data-tip={@label} on.click={await copy_link()}>
    <Icon name={icons.link}/>
  </button>
}

fn copy_link() {
  address.write(game.contest)
  (success, failure) = notices(game.is_match)

  // The address itself can trail a burst of changes, since browsers limit how often it changes.
  page = window.location.origin + window.location.pathname
  if await Clipboard.write("{page}{address.query_for(game.contest.restarted())}") {
    toasts.show(success, kind: :success)
  } else {
    toasts.show(failure, kind: :warning)
  }
}

// Returns what's said if the link was copied, and what if it wasn't.
fn notices(is_match: Bool) -> (Text, Text) {
  if is_match {
    (
      "Link copied. It opens this match at heat 1, and spoils nothing.",
      "This browser wouldn't copy it. The address bar has a link, but that shows the standings.",
    )
  } else {
    (
      "Link copied. It replays this very race.",
      "This browser wouldn't copy it, but the link is in the address bar.",
    )
  }
}
