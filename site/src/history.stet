// The list of recent races, from which a favorite can be brought back.
import ./art/tints
import ./game
import ./past
import ./playback
import ./rules/recent { PastRace }

task record_race {
  run while game.is_won
  restart on game.setup

  remember()
}

// Lists the race that's on show, or brings its entry up to date.
fn remember() {
  past.see(game.setup, if game.is_won { game.race.winner } else { none })
}

fn go_back_to(chosen: PastRace) {
  // A finish was listed when it was reached, so if it has left the list, it stays off.
  if not game.is_won or past.entry_for(game.setup) is not none { remember() }

  // If it's the race on show, that has the newer names.
  if not chosen.setup.is_same_race(game.setup) { game.restore(chosen.setup) }
  playback.pause_at(if chosen.is_finished() { game.running_time } else { 0 })
}

pub view History() {
  // The buttons keep their order while someone goes from one to another.
  live in_order = past.races.sorted_by(it => (not it.is_finished(), -Int(it.first_seen)))

  <section class="recent">
    <h2>"Recent winners"</h2>
    if past.races.is_empty() {
      <p>"Finished races wait here, so you can go back to your favorite."</p>
    }
    <div class="history">
      for race in @in_order key race.setup.without_names() {
        winner = race.winner.map(position => race.setup.potatoes[position])
        <button
          class="plain"
          aria-current={race.setup.is_same_race(game.setup)}
          style.--sprout="{(winner.map(it => tints.sprout(it.variety)) else tints.faint).color()}"
          on.click={go_back_to(race)}
        >
          <strong>{winner?.label() else "Not finished"}</strong>
          " "
          <small>"#{race.setup.seed} {race.setup.phrase}"</small>
        </button>
      }
    </div>
    <footer><small>"This list is kept on this device."</small></footer>
    if not past.is_all_stored {
      <small class="problem">"Its latest changes couldn't be stored, so a reload will lose them."</small>
    }
  </section>
}
