// Joins the claims about a phrase, its cellar and its race into one about the finished picture.
import ./cellar { Cellar, panel_margin }
import ./grid { Cell }
import ./phrase { Phrase }
import ./placement { Entrant }
import ./race { Race }
import ./ration { Rivals }
import ./setup { Seed }

spec fn has_tile_at(finished: Race, cell: Cell) -> Bool {
  any plant in finished.plants {
    (any step in plant.root { step.to == cell })
      or (any step in plant.lettering { step.to == cell })
      or (any step in plant.climb { step.to == cell })
  }
}

// When the race is over, a cell of the panel has a tile if and only if it's in a letter's stroke.
pub proof fn panel_shows_the_phrase(
  words: Phrase,
  rivals: Rivals,
  entrants: [Entrant],
  seed: Seed,
  cell: Cell,
) {
  require entrants.size == rivals
  claim if Cellar(words, rivals) returns plan {
    if race.run(plan, entrants, seed) returns finished {
      (x, y) = (cell.x - plan.panel.left - panel_margin, cell.y - plan.panel.top - panel_margin)
      (plan.panel.has(cell) and has_tile_at(finished, cell))
        == any letter in words.letters { letter.has_stroke_at(x, y) }
    }
  }
}

// No two letters touch, even at a corner.
pub proof fn letters_stand_apart(words: Phrase, first: Int, second: Int, a: Cell, b: Cell) {
  require 0 <= first < second < words.letters.size
  require words.letters[first].has_stroke_at(a.x, a.y)
    and words.letters[second].has_stroke_at(b.x, b.y)
  claim (a.x - b.x).abs() > 1 or (a.y - b.y).abs() > 1
}
