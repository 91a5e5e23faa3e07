// The races that have been finished on this visit, so that a favorite can be brought back.
import ./art/tints
import ./game
import ./rules/setup { Potato, Setup }

const most_kept = 8

data PastRace { setup: Setup, winner: Potato }

var past: List<PastRace> = []

task record_race {
  run while game.is_won
  restart on game.setup

  race = PastRace { setup: game.setup, winner: game.setup.potatoes[game.race.winner] }
  if @past.find_where(it => it.setup.is_same_race(race.setup)) is some(position) {
    @past[position] = race
  } else {
    @past.insert(0, race)
    @past.truncate(most_kept)
  }
}

pub view History() {
  <section class="history">
    <h2>"Recent winners"</h2>
    if @past.is_empty() {
      <p>"Finished races wait here, so you can go back to your favorite."</p>
    }
    <div>
      for position, race in @past key position {
        <button
          class="plain"
          aria-current={race.setup.is_same_race(game.setup)}
          style.--sprout="{tints.sprout(race.winner.variety).color()}"
          on.click={game.show_finish_of(race.setup)}
        >
          <strong>{race.winner.label()}</strong>
          " "
          <small>"#{race.setup.seed} {race.setup.phrase}"</small>
        </button>
      }
    </div>
  </section>
}
