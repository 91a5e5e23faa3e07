// Keeps the list on the device, where every tab shares them.
//
// A browser has no lock on its storage. So each race has a key of its own, and two tabs that save
// at the same moment don't write over each other's.
import browser
import json
import storage
import ./rules/link
import ./rules/race_list { Entry }
import ./rules/stored_entry { StoredEntry }

const race_prefix = "race/"

// A tab that's been open since before there were matches would take one for an ordinary race.
const match_prefix = "match/"

var stored = read(stored_keys(), [])

// These are what the device wouldn't take, and last until a reload.
var unstored: List<Entry> = []

live others_races = storage.watch(race_prefix, on.outside_change: reread())
live others_matches = storage.watch(match_prefix, on.outside_change: reread())

// They keep their order while someone goes from one to another, even two that were listed at once.
pub live entries = race_list.latest(@unstored + @stored)
  .sorted_by(it => (not it.is_finished(), -Int(it.first_seen), key_of(it)))

pub live is_all_stored = @unstored.is_empty()

// Rereads the device, and then writes what `change` makes of the entries, unless that's none.
pub fn rewrite(change: fn([Entry]) -> List<Entry>?) {
  old_keys = stored_keys()
  reread()
  wanted = change(@entries) else return
  @unstored = wanted.filter(it => not store(it))

  // A dropped race stays on the device until the one that takes its place is there.
  if @is_all_stored {
    erase(old_keys.filter(key => not wanted.any(it => key_of(it) == key)))
  }

  @stored = read(stored_keys(), wanted)
}

pub fn forget() {
  erase(stored_keys())
  @unstored = []
  reread()

  // Storage can't tell other tabs to drop races that were never in it.
  channel = forgetting_channel() else return
  channel.post_message(none)
  channel.close()
}

task forget_with_other_tabs {
  run while not @is_all_stored

  channel = forgetting_channel() else return
  _ = await channel.next_message()
  @unstored = []
}

// A browser that allows a page no storage may refuse it this too.
fn forgetting_channel() -> BroadcastChannel? {
  BroadcastChannel("forget races") catch _ { none }
}

// This also comes before each change, since a tab that was frozen hasn't heard from the others.
fn reread() { @stored = read(stored_keys(), @stored) }

// One race can be typed and placed in several ways, each with its own key. The list shows only one
// of them, and `rewrite` erases the rest.
fn key_of(entry: Entry) -> Text {
  prefix = if entry.contest.is_match() { match_prefix } else { race_prefix }
  prefix + link.encode(entry.contest.setup.without_names())
}

fn stored_keys() -> List<Text> {
  Storage.keys(:local).filter(key => key.starts_with(race_prefix) or key.starts_with(match_prefix))
}

fn read(keys: [Text], known: [Entry]) -> List<Entry> {
  keys
    .filter_map(key => json.try_decode<StoredEntry>(try Storage.get(:local, key)))
    .filter(it => link.can_reach(it.contest()))
    .map(it => Entry.from_stored(it, known))
}

// Returns false if the device wouldn't take it.
fn store(entry: Entry) -> Bool {
  (key, text) = (key_of(entry), json.encode(entry.to_stored()))
  Storage.get(:local, key) == text or Storage.set(:local, key, text)
}

fn erase(keys: [Text]) {
  for key in keys { _ = Storage.set(:local, key, none) }
}
