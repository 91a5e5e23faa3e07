import ../rules/phrase { Phrase }
import ../rules/samples { odd_phrases }

fn is_gold(tint: Tint) -> Bool { 35 <= tint.hue <= 45 and tint.saturation >= 80 }

// The proofs end at `touches_keyhole`, and this ties that to the picture.
test "the cells that count as touching the keyhole are those just below its golden sill" {
  cellar = Cellar(Phrase(odd_phrases[each(0..odd_phrases.size)]), each(2, 5))
  gold = cellar.inside().cells().filter(cell => is_gold(color_at(cellar, cell)))
  lowest = gold.map(cell => cell.y).max() else panic("there's no keyhole")
  expect cellar.inside().cells().filter(cell => cellar.touches_keyhole(cell))
    == gold.filter(cell => cell.y == lowest).map(cell => cell.plus(Cell(0, 1)))
  expect gold.all(cell => cellar.shaft().has(cell))
}
