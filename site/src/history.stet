// The races that have been finished on this visit, so that a favorite can be brought back.
import ./art/tints
import ./game
import ./rules/setup { Potato, Setup }

const most_kept = 8

// The buttons go by `number`, so that they hold still while someone goes from one to another.
data PastRace { key number: Int, setup: Setup, winner: Potato }

// The race that was seen last comes first.
var past: List<PastRace> = []

task record_race {
  run while game.is_won
  restart on game.setup

  highest = @past.map(it => it.number).max() else 0
  number = @past.first_where(it => it.setup.is_same_race(game.setup))?.number else (highest + 1)
  race = PastRace { number, setup: game.setup, winner: game.setup.potatoes[game.race.winner] }
  @past = [race] + @past.filter(it => it.number != number)
  @past.truncate(most_kept)
}

pub view History() {
  <section class="history">
    <h2>"Recent winners"</h2>
    if @past.is_empty() {
      <p>"Finished races wait here, so you can go back to your favorite."</p>
    }
    <div>
      for race in @past.sorted_by(it => -it.number) {
        <button
          class="plain"
          aria-current={race.setup.is_same_race(game.setup)}
          style.--sprout="{tints.sprout(race.winner.variety).color()}"
          on.click={game.show_finish_of(race.setup)}
        >
          <strong>{race.winner.label()}</strong>
          " "
          <small>"#{race.setup.seed} {race.setup.phrase}"</small>
        </button>
      }
    </div>
  </section>
}
