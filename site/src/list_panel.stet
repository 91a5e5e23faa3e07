// The list of recent races and matches, from which a favorite can be brought back.
import ./art/tints
import ./commentary
import ./game
import ./list_storage
import ./playback
import ./rules/contest { Contest, Progress }
import ./rules/race_list { Entry }

// A match's finish is that of its last heat.
live shows_finish = game.is_won
  and (not game.is_match or (game.contest.is_decided() and game.contest.is_at_last_heat()))

task record_race {
  run while @shows_finish

  remember()
}

// This follows a new name, or a move from one finish to another. A forgotten race stays forgotten.
task update_entry {
  run while @shows_finish
  restart on game.contest

  if list_storage.entry_for(game.identity) is not none { remember() }
}

// Lists the race or match that's on show, or brings its entry up to date.
fn remember() { list_storage.see(game.contest, winners()) }

fn winners() -> List<Int> {
  if game.is_match { return game.champions }
  if game.is_won { [game.race.winner] } else { [] }
}

pub fn leave_match() {
  if may_set_aside() { put_aside(game.contest.progress) }
  game.restore(Contest { setup: game.contest.setup })
}

fn go_back_to(chosen: Entry) {
  // It's marked as seen first too, or making room for the race on show could drop it.
  listed = list_storage.see_again(chosen.identity) else chosen
  is_further_on =
    chosen.identity == game.identity and listed.contest.counted() > game.contest.counted()
  if may_set_aside() and (game.has_typed_name or not is_further_on) {
    put_aside(if is_further_on { listed.contest.progress } else { game.contest.progress })
  }

  // If it's the one that was just set aside, its entry now has newer names, or more heats.
  entry = list_storage.see_again(chosen.identity) else listed
  game.bring_back(entry.contest)
  if entry.is_finished() { playback.pause_at(game.running_time) }
}

fn put_aside(progress: Progress?) {
  var setup = game.contest.setup

  // The address may spell the same words another way.
  if not game.has_typed_phrase and list_storage.entry_for(game.identity) is some(listed) {
    setup.phrase = listed.contest.setup.phrase
  }

  list_storage.see(Contest { setup, progress }, winners())
}

fn may_set_aside() -> Bool {
  // A finish was listed when it was reached, so if it has left the list, it stays off.
  listed = list_storage.entry_for(game.identity) else return winners().is_empty()
  if listed.contest.setup.names() == game.contest.setup.names() { return true }

  // New names on a finished match would crown someone who hasn't won it yet.
  if game.is_match and listed.is_finished() { return false }

  // Names that another visit or tab gave the race mustn't be lost to those that are on show here,
  // unless one of these was typed, or they have a heat to lose.
  game.has_typed_name or game.contest.counted() > 0
}

pub view ListPanel() {
  <section class="recent" tabindex="-1">
    <h2>"Recent winners"</h2>
    if list_storage.entries.is_empty() {
      <p>"Finished races wait here, so you can go back to your favorite."</p>
    }
    <div class="history">
      for it in list_storage.entries key it.identity { <EntryButton entry={it}/> }
    </div>
    <footer>
      <small>"This list is kept on this device."</small>
      if not list_storage.entries.is_empty() {
        <button class="small" on.click={list_storage.forget()}>"Forget these races"</button>
      }
    </footer>
    if not list_storage.is_all_stored {
      <small class="problem">
        "Its latest changes couldn't be stored, so a reload will lose them."
      </small>
    }
  </section>
}

view EntryButton(entry: Entry) {
  live contest = entry.contest
  live tint = entry.winners.first().map(it => tints.sprout(@contest.potato_of(it).variety))

  <button
    class="plain"
    aria-current={entry.identity == game.identity}
    style.--sprout="{(@tint else tints.faint).color()}"
    on.click={go_back_to(entry)}
  >
    <strong class.shared={entry.winners.size > 1}>
      if entry.is_finished() {
        {commentary.listed(@contest.setup, entry.winners)}
      } else {
        "Not finished"
      }
    </strong>
    " "
    <small>
      if @contest.is_match() { <b>"Match"</b>" " }
      "#{@contest.setup.seed} {@contest.setup.phrase}"
    </small>
  </button>
}
