// What makes one race or match different from another.
import ./cellar { Cellar }
import ./phrase { Phrase }
import ./placement { Entrant }
import ./setup { Seed, Setup }

// `words` is what the potatoes write, and `entrants` is where they settle. A match is separate from
// its first heat as an ordinary race, and is the same however far it got.
pub data Identity { words: Text, seed: Seed, entrants: List<Entrant>, is_match: Bool }

pub fn Identity.new(setup: Setup, is_match: Bool) -> Identity {
  phrase = Phrase(setup.phrase)
  entrants = placement.settle(Cellar(phrase, setup.potatoes.size), setup.potatoes)
  Identity { words: phrase.text, seed: setup.seed, entrants, is_match }
}
