// What makes one race or match different from another.
import ./cellar { Cellar }
import ./phrase { Phrase, spell }
import ./placement { Entrant }
import ./setup { Seed, Setup }

// `words` is what the potatoes write, and `entrants` is where they settle. A match is separate from
// its first heat as an ordinary race, and is the same however far it got.
pub type Identity { words: Text, seed: Seed, entrants: List<Entrant>, pub readonly is_match: Bool }

pub fn Identity.new(setup: Setup, is_match: Bool) -> Identity {
  claim result.words == spell(setup.phrase).text and result.seed == setup.seed
  claim result.entrants.map(it => it.variety) == setup.potatoes.map(it => it.variety)
  claim result.is_match == is_match

  phrase = Phrase(setup.phrase)
  entrants = placement.settle(Cellar(phrase, setup.potatoes.size), setup.potatoes)
  Identity.of_settled(setup, is_match, phrase, entrants)
}

// Settling is slow, so a caller that already has the setup's phrase and entrants passes them in.
pub fn Identity.of_settled(
  setup: Setup,
  is_match: Bool,
  phrase: Phrase,
  entrants: [Entrant],
) -> Identity {
  Identity { words: phrase.text, seed: setup.seed, entrants, is_match }
}

// Two setups that count as one lose no race, since the same words make the same cellar.
pub proof fn words_decide_the_phrase(first: Str, second: Str) {
  claim if Phrase(first) returns one {
    if Phrase(second) returns other { one.text != other.text or one == other }
  }
}
