// Builds setups from generated values, since random text has few letters that can be carved.
import random
import ./cellar { Cellar }
import ./phrase { Phrase }
import ./placement { Entrant }
import ./race { Race }
import ./setup { Potato, Seed, Setup, Spot }
import ./ration { Rivals }
import ./variety { Variety }

pub data Sample {
  letters: List<u8>,
  rivals: Rivals,
  first: Variety,
  spots: (Spot, Spot, Spot, Spot, Spot),
  seed: Seed,
}

pub fn Sample.setup(self) -> Setup {
  characters = "ABCDE FGHIJ KLMNO PQRST UVWXYZ 0123456789 !?.,'\":-+=/()&#@♥".chars.list()
  phrase = @letters.map(it => "{characters[Int(it) % characters.size]}").join("")
  spots = [@spots.0, @spots.1, @spots.2, @spots.3, @spots.4]
  potatoes = List.filled_by(@rivals, i => {
    Potato { name: "Spud {i}", variety: Variety.all[(Int(@first) + i) % 5], spot: spots[i] }
  })

  Setup { phrase, seed: @seed, potatoes }
}

// Returns 1 to 32 characters that can all be carved. Generated lists lean toward a few early
// letters, but here a long phrase is as likely as a short one, and words are of every length.
pub fn any_phrase(seed: u32) -> Text {
  characters = "ABCDEFGHIJKLMNOPQRSTUVWXYZ0123456789!?.,'\":-+=/()&#@♥".chars.list()
  var rng = random.new(seed), phrase = ""
  word_length = rng.between(2, 20)
  for i in 0..rng.between(1, 32) {
    is_space = i > 0 and rng.below(word_length) == 0
    phrase.push_char(if is_space { ' ' } else { characters[rng.below(characters.size)] })
  }

  phrase
}

// The phrases with the fewest grooves, the most, the widest halves, the most words and the widest
// line.
pub const odd_phrases: List<Text> = [
  ".",
  "@".repeat(32),
  "♥".repeat(32),
  "B ".repeat(16),
  "♥".repeat(20) + " " + "@".repeat(11),
]

// A setup in which every potato asks for the same spot.
pub fn heap(phrase: Str, rivals: Rivals, spot: Spot) -> Setup {
  potatoes = List.filled_by(rivals, i => Potato { name: "", variety: Variety.all[i], spot })
  Setup { phrase, seed: 1, potatoes }
}

// Gives these names to the first potatoes of the lineup.
pub fn renamed(setup: Setup, names: [Text]) -> Setup {
  var changed = setup
  for i, name in names { changed.potatoes[i].name = name }
  changed
}

// The first heat of a match that three friends share. Its phrase is a single tile, and 16 is the
// first seed with which each of them writes that once, wins once and ends on 4 points.
pub fn three_way_tie(names: [Text]) -> Setup {
  renamed(Setup { ..heap(".", 3, Spot { x: 500, y: 999 }), seed: 16 }, names)
}

// All that follows from a setup.
pub data Staged { cellar: Cellar, entrants: List<Entrant>, race: Race }

pub fn stage(setup: Setup) -> Staged {
  cellar = Cellar(Phrase(setup.phrase), setup.potatoes.size)
  entrants = placement.settle(cellar, setup.potatoes)
  Staged { race: race.run(cellar, entrants, setup.seed), cellar, entrants }
}
