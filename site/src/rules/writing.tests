import random

// A stroke along the top row, from x = 0.
fn stroke(length: Size) -> Open { Map.of(List.filled_by(length, x => x), x => (Cell(x, 0), 0)) }

fn sprout_at(cell: Cell, seed: Int) -> Sprout {
  Sprout(:russet, Step { from: cell, to: cell, start: 0, end: 0 }, random.new(seed))
}

test "two sprouts that enter a stroke from both ends meet, and one cuts the other off" (seed: u16) {
  var plants = [Plant(99), Plant(99)]
  var sprouts = [sprout_at(Cell(-2, 0), seed), sprout_at(Cell(31, 0), Int(seed) + 1)]
  cuts = write(edit plants, edit sprouts, stroke(30))
  border = plants[0].lettering.size
  expect plants[0].lettering.all(it => it.to.x < border) and 0 < border < 30
  expect cuts.size == 1 and cuts[0].cell.x == border - 1 + cuts[0].taker
  expect cuts[0].loser == 1 - cuts[0].taker
}

test "when the nearer potato runs dry, a distant one finishes the stroke" {
  var plants = [Plant(3), Plant(7)]
  var sprouts = [sprout_at(Cell(-2, 0), 1), sprout_at(Cell(500, 0), 2)]
  _ = write(edit plants, edit sprouts, stroke(10))
  expect plants.map(it => (it.lettering.size, it.flesh)) == [(3, 0), (7, 0)]
}

test "a sprout that lands in the middle of a stroke forks" {
  var plants = [Plant(99)], sprouts = [sprout_at(Cell(10, 2), 1)]
  _ = write(edit plants, edit sprouts, stroke(21))
  landing = plants[0].lettering[0]
  expect plants[0].lettering.count(it => it.from == landing.to and it.start == landing.end) == 2
}
