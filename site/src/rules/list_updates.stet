// What an entry takes from the race on show: its names, its spelling, its heats and its winners.
// All of that is decided here, and race_list.stet then makes room for it.
import ./contest { Contest, Progress }
import ./heats
import ./identity { Identity }
import ./race_list { Entry }
import ./setup { Setup }

// A `change_at_finish` is a new name, or a move straight from one finish to another. A race is left
// by `pressing` any entry, even its own, and a match also by the button for `leaving_match`.
pub type Occasion = finish | change_at_finish | leaving_match | pressing(Entry)

// There are no `winners` until the race has been won, or the match decided.
pub data OnShow { contest: Contest, identity: Identity, winners: List<Int>, typed: Typed }

// Whether a name, and whether the phrase, has been typed since the page loaded. What merely came
// with the address or with an entry may be older than what another visit or tab has listed since.
pub data Typed { name: Bool = false, phrase: Bool = false }

// Typing counts until an entry puts something else in its place. Nothing else can do that, since
// starting a match, leaving it and every other change keep the names and the phrase.
pub fn Typed.after_bringing_back(self, shown: Setup, brought_back: Setup) -> Typed {
  Typed {
    name: @name and brought_back.names() == shown.names(),
    phrase: @phrase and brought_back.phrase == shown.phrase,
  }
}

// Returns the new list, or none if it stays as it is.
pub fn after(occasion: Occasion, shown: OnShow, entries: [Entry]) -> List<Entry>? {
  // What's taken is listed as seen last, with any winners, and with its heats if it's unfinished.
  spec taken = taken_on(occasion, shown, race_list.find(entries, shown.identity))
  spec has_numbers_left = every it in entries { it.last_seen < u32.max_value() }
  claim (result is none) == (taken is none)
  claim if has_numbers_left and taken is some(wanted) and result is some(listed) {
    any it in listed {
      it.contest.setup == wanted.setup
        and it.contest.is_match() == wanted.is_match()
        and (every other in entries { other.last_seen < it.last_seen })
        and (shown.winners.is_empty() or it.winners == shown.winners)
        and (it.is_finished() or it.contest == wanted)
    }
  }

  entry = race_list.find(entries, shown.identity)
  (contest, winners) = with_finish(try taken_on(occasion, shown, entry), shown.winners, entry)
  race_list.after_seeing(entries, contest, winners)
}

// Returns the names, spelling and heats for the race's own `entry`, or none if it takes nothing.
fn taken_on(occasion: Occasion, shown: OnShow, entry: Entry?) -> Contest? {
  // Pressing the entry of the match on show costs that entry no counted heat.
  claim if occasion is :pressing(pressed) and result is some(it) {
    pressed.identity != shown.identity or it.counted() >= pressed.contest.counted()
  }

  // With nothing typed and no heat counted, leaving a race never respells or renames its entry.
  spec is_left = occasion is :pressing(_) | :leaving_match
  spec is_untouched = shown.typed == Typed {} and shown.contest.counted() == 0
  claim if is_left and is_untouched and entry is some(listed) and result is some(it) {
    it.setup.phrase == listed.contest.setup.phrase
      and it.setup.names() == listed.contest.setup.names()
  }

  match occasion {
    :finish => shown.contest

    // A forgotten race stays forgotten.
    :change_at_finish => if entry is none { none } else { shown.contest }

    // The match's own entry keeps the heats that it's ahead by, and changes only for a typed name.
    :pressing(pressed) if is_further_on(pressed, shown) => if shown.typed.name {
      taken_when_left(shown, entry, pressed.contest.progress)
    } else {
      none
    }

    :pressing(_) | :leaving_match => taken_when_left(shown, entry, shown.contest.progress)
  }
}

fn is_further_on(pressed: Entry, shown: OnShow) -> Bool {
  pressed.identity == shown.identity and pressed.contest.counted() > shown.contest.counted()
}

fn taken_when_left(shown: OnShow, entry: Entry?, progress: Progress?) -> Contest? {
  var setup = shown.contest.setup
  if entry is some(listed) {
    if keeps_other_names(listed, shown) { return none }

    // The address may spell the same words another way.
    if not shown.typed.phrase { setup.phrase = listed.contest.setup.phrase }
  } else if not shown.winners.is_empty() {
    // A finish was listed when it was reached, so if it has left the list, it stays off.
    return none
  }

  Contest { setup, progress }
}

fn keeps_other_names(listed: Entry, shown: OnShow) -> Bool {
  if listed.contest.setup.names() == shown.contest.setup.names() { return false }

  // New names on a finished match would crown someone who hasn't won it yet.
  if shown.contest.is_match() and listed.is_finished() { return true }

  // Names that another visit or tab gave the race mustn't be lost to those that are on show here,
  // unless one of these was typed, or they have a heat to lose.
  not shown.typed.name and shown.contest.counted() == 0
}

// Returns the contest and the winners to list. An entry keeps its finish until there's another.
fn with_finish(taken: Contest, winners: [Int], entry: Entry?) -> (Contest, List<Int>) {
  finish = if winners.is_empty() { entry?.winners else [] } else { winners }
  if finish.is_empty() { return (taken, []) }

  // A match that has been decided comes back at its last heat, whichever was on show.
  last = heats.count(taken.setup)
  progress = taken.progress.map(_ => Progress { heat: last, counted: last })
  (Contest { ..taken, progress }, finish)
}
