// The list of recent races, from which a favorite can be brought back.
import ./art/tints
import ./game
import ./past
import ./playback
import ./rules/contest { Contest }
import ./rules/recent { PastRace }

// The names that this tab opened with, or that it last gave to the list or took from it.
var known_names = game.names

live shows_finish = game.is_won and not game.is_match

task record_race {
  run while @shows_finish

  remember()
}

// This follows a new name, or a move from one finish to another. A forgotten race stays forgotten.
task update_entry {
  run while @shows_finish
  restart on game.setup

  if past.entry_for(game.setup) is not none { remember() }
}

// Lists the race that's on show, or brings its entry up to date.
fn remember() {
  past.see(game.setup, if game.is_won { game.race.winner } else { none })
  @known_names = game.names
}

fn go_back_to(chosen: PastRace) {
  is_set_aside = may_set_aside()
  if is_set_aside { remember() }

  // If it's the race that was just set aside, that has the newer names.
  if not (is_set_aside and chosen.setup.is_same_race(game.setup)) {
    game.restore(Contest { setup: chosen.setup })
  }

  @known_names = game.names
  playback.pause_at(if chosen.is_finished() { game.running_time } else { 0 })
}

fn may_set_aside() -> Bool {
  if game.is_match { return false }

  // A finish was listed when it was reached, so if it has left the list, it stays off.
  listed = past.entry_for(game.setup) else return not game.is_won

  // Names that another visit or tab gave the race mustn't be lost to those that are on show here.
  [@known_names, game.names].has(listed.setup.names())
}

pub view History() {
  <section class="recent" tabindex="-1">
    <h2>"Recent winners"</h2>
    if past.races.is_empty() {
      <p>"Finished races wait here, so you can go back to your favorite."</p>
    }
    <div class="history">
      for race in past.races key race.setup.without_names() {
        winner = race.winner.map(position => race.setup.potatoes[position])
        <button
          class="plain"
          aria-current={race.setup.is_same_race(game.setup)}
          style.--sprout="{(winner.map(it => tints.sprout(it.variety)) else tints.faint).color()}"
          on.click={go_back_to(race)}
        >
          <strong>{winner?.label() else "Not finished"}</strong>
          " "
          <small>"#{race.setup.seed} {race.setup.phrase}"</small>
        </button>
      }
    </div>
    <footer>
      <small>"This list is kept on this device."</small>
      if not past.races.is_empty() {
        <button class="small" on.click={past.forget()}>"Forget these races"</button>
      }
    </footer>
    if not past.is_all_stored {
      <small class="problem">
        "Its latest changes couldn't be stored, so a reload will lose them."
      </small>
    }
  </section>
}
