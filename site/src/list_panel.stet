// Shows the list of races, from which a favorite can be brought back, and tells it what happens on
// the page. rules/list_updates.stet decides what an entry then takes.
import ./art/tints
import ./commentary
import ./game
import ./list_storage
import ./playback
import ./rules/list_updates { Occasion, OnShow }
import ./rules/race_list { Entry }

// A match's finish is that of its last heat.
live shows_finish = game.is_won
  and (not game.is_match or (game.contest.is_decided() and game.contest.is_at_last_heat()))

task record_finish {
  run while @shows_finish

  record(:finish)
}

task record_change_at_finish {
  run while @shows_finish
  restart on game.contest

  record(:change_at_finish)
}

pub fn leave_match() {
  record(:leaving_match)
  game.leave_match()
}

fn go_back_to(pressed: Entry) {
  // It's marked as seen first too, or making room for the race on show could drop it.
  listed = mark_as_seen(pressed)
  record(:pressing(listed))

  // If it's the entry of the race on show, it may now have newer names, or more heats.
  entry = mark_as_seen(listed)
  game.bring_back(entry.contest)
  if entry.is_finished() { playback.pause_at(game.running_time) }
}

fn record(occasion: Occasion) {
  shown = OnShow {
    contest: game.contest,
    identity: game.identity,
    winners: winners(),
    typed: game.typed,
  }

  list_storage.rewrite(entries => list_updates.after(occasion, shown, entries))
}

fn winners() -> List<Int> {
  if game.is_match { return game.champions }
  if game.is_won { [game.race.winner] } else { [] }
}

// Returns the entry as it's now listed, or as it was if another tab has dropped it.
fn mark_as_seen(entry: Entry) -> Entry {
  list_storage.rewrite(entries => race_list.after_seeing_again(entries, entry.identity))
  race_list.find(list_storage.entries, entry.identity) else entry
}

pub view ListPanel() {
  <section class="recent" tabindex="-1">
    <h2>"Recent winners"</h2>
    if list_storage.entries.is_empty() {
      <p>"Finished races wait here, so you can go back to your favorite."</p>
    }
    <div class="history">
      for it in list_storage.entries key it.identity { <EntryButton entry={it}/> }
    </div>
    <footer>
      <small>"This list is kept on this device."</small>
      if not list_storage.entries.is_empty() {
        <button class="small" on.click={list_storage.forget()}>"Forget these races"</button>
      }
    </footer>
    if not list_storage.is_all_stored {
      <small class="problem">
        "Its latest changes couldn't be stored, so a reload will lose them."
      </small>
    }
  </section>
}

view EntryButton(entry: Entry) {
  live contest = entry.contest
  live tint = entry.winners.first().map(it => tints.sprout(@contest.potato_of(it).variety))

  <button
    class="plain"
    aria-current={entry.identity == game.identity}
    style.--sprout="{(@tint else tints.faint).color()}"
    on.click={go_back_to(entry)}
  >
    <strong class.shared={entry.winners.size > 1}>
      if entry.is_finished() {
        {commentary.listed(@contest.setup, entry.winners)}
      } else {
        "Not finished"
      }
    </strong>
    " "
    <small>
      if @contest.is_match() { <b>"Match"</b>" " }
      "#{@contest.setup.seed} {@contest.setup.phrase}"
    </small>
  </button>
}
