// Downloads the race that's on show as a poster.
import icons { Icon }
import widgets/toasts
import ./art/legend { Captions, HeatCaptions, Row }
import ./art/poster
import ./art/tints
import ./commentary
import ./game
import ./rules/standings

pub view PosterButton() {
  <button disabled={not game.can_race} on.click={save_poster()}>
    <Icon name={icons.download}/>"Save a poster"
  </button>
}

fn save_poster() {
  Files.download(poster_file())
  toasts.show("Your poster is an SVG file. Open it in a browser to watch it loop.", kind: :success)
}

fn poster_file() -> File {
  captions = Captions {
    title: game.setup.phrase,
    headline: "{game.names[game.race.winner]} wins!",
    names: game.names,
    results: List.filled_by(game.names.size, i => result_row(i)),
    footnote: "Potato Letter Race · seed {game.setup.seed}",
    heat: if game.is_match { heat_captions() } else { none },
  }

  svg = poster.svg(game.cellar, game.actors, game.race, captions)
  Files.from_bytes("potato-race-{game.setup.seed}.svg", "image/svg+xml", svg.bytes)
}

// The standings are those after the heat on show, however many have counted on the page.
fn heat_captions() -> HeatCaptions {
  after_heat = game.standings_after(game.contest.heat())
  lines = after_heat.map(it => {
    potato = game.contest.potato_of(it.tally.friend)
    (commentary.standing(potato.label(), it), tints.sprout(potato.variety))
  })

  HeatCaptions {
    title: commentary.heat(game.contest),
    standings: lines,
    celebration: if game.contest.is_at_last_heat() {
      commentary.celebration(game.contest.setup, standings.leaders(after_heat))
    } else {
      none
    },
  }
}

fn result_row(position: Int) -> Row {
  written = commentary.tiles(game.race.plants[position].lettering.size)
  outcome =
    commentary.outcome(game.race, position, game.running_time) else panic("the race is over")
  tint = tints.sprout(game.entrants[position].variety)
  ("{game.names[position]} · wrote {written} · {outcome}", tint)
}
