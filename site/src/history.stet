// The races of this visit, so that a favorite can be brought back.
import ./art/tints
import ./game
import ./playback
import ./rules/setup { Setup }

// This many finished races are kept, and as many that were set aside before they finished.
const most_kept = 8

// The buttons go by `number`, so that they keep their order while someone goes from one to another.
// `winner` is a position in the lineup, and is none until the win has been seen.
data PastRace { key number: Int, setup: Setup, winner: Int? }

// In each kind, the race that was seen last comes first.
var past: List<PastRace> = []

task record_race {
  run while game.is_won
  restart on game.setup

  _ = remember()
}

// Lists the race that's on show, or brings its entry up to date.
fn remember() -> PastRace {
  earlier = copy @past.first_where(it => it.setup.is_same_race(game.setup))
  highest = @past.map(it => it.number).max() else 0
  race = PastRace {
    number: earlier?.number else (highest + 1),
    setup: game.setup,
    winner: if game.is_won { game.race.winner } else { earlier?.winner },
  }

  races = [race] + @past.filter(it => it.number != race.number)
  @past = latest(races.filter(it => it.winner is not none))
    + latest(races.filter(it => it.winner is none))
  race
}

fn latest(races: [PastRace]) -> List<PastRace> { races[..min(races.size, most_kept)] }

fn go_back_to(chosen: PastRace) {
  // If it's the race on show, that has the newer names.
  if remember().number != chosen.number { game.restore(chosen.setup) }
  playback.pause_at(if chosen.winner is none { 0 } else { game.running_time })
}

pub view History() {
  <section class="history">
    <h2>"Recent winners"</h2>
    if @past.is_empty() {
      <p>"Finished races wait here, so you can go back to your favorite."</p>
    }
    <div>
      for race in @past.sorted_by(it => (it.winner is none, -it.number)) {
        winner = race.winner.map(position => race.setup.potatoes[position])
        <button
          class="plain"
          aria-current={race.setup.is_same_race(game.setup)}
          style.--sprout="{(winner.map(it => tints.sprout(it.variety)) else tints.faint).color()}"
          on.click={go_back_to(race)}
        >
          <strong>{winner?.label() else "Not finished"}</strong>
          " "
          <small>"#{race.setup.seed} {race.setup.phrase}"</small>
        </button>
      }
    </div>
  </section>
}
