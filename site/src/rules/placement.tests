import ./arranging
import ./phrase { Phrase }
import ./samples { Sample, heap, odd_phrases }
import ./setup { Setup }

fn expect_clear(cellar: Cellar, entrants: [Entrant]) {
  var covered = Set<Cell>()
  for entrant in entrants {
    for offset in cellar.body(entrant.variety).cells {
      cell = entrant.center.plus(offset)
      expect cellar.inside().has(cell)
        and not cellar.panel.has(cell)
        and not cellar.shaft().has(cell)
      expect not covered.has(cell)
      covered.add(cell)
    }
  }
}

fn expect_room_for(setup: Setup) {
  cellar = Cellar(Phrase(setup.phrase), setup.potatoes.size)
  expect_clear(cellar, settle(cellar, setup.potatoes))
  expect_clear(cellar, line_up(cellar, setup.potatoes))
}

test "potatoes settle clear of the phrase, the light and each other" (sample: Sample) {
  expect_room_for(sample.setup())
}

test "there's room for a heap of potatoes beside the oddest phrases" {
  expect_room_for(heap(odd_phrases[each(0..odd_phrases.size)], each(2..=5), Spot {
    x: 500,
    y: 999,
  }))
}

test "a potato that's put in a free place stays exactly there" {
  cellar = Cellar(Phrase("hi"), 2)
  var setup = heap("hi", 2, spot_at(cellar, Cell(11, 30)))
  setup.potatoes[1].spot = spot_at(cellar, Cell(55, 41))
  expect settle(cellar, setup.potatoes).map(it => it.center) == [Cell(11, 30), Cell(55, 41)]
}

test "a nudge hops over the phrase, and stops at the wall" {
  cellar = Cellar(Phrase("hi"), 2)
  beside = nearest_place(cellar, [], :russet, Cell(cellar.panel.left, 33)) else panic("no room")
  beyond = next_place(cellar, [], beside, Cell(1, 0)) else panic("no room")
  expect beside.bed.right == cellar.panel.left - 2 and beyond.bed.left == cellar.panel.right + 2

  cornered = nearest_place(cellar, [], :russet, Cell(0, 0)) else panic("no room")
  expect next_place(cellar, [], cornered, Cell(-1, 0)) is none
}

// A drag is kept as a spot and settled afresh, so this is what makes its outline tell the truth.
test "a dragged potato settles where its outline was, and no rival moves" (
  sample: Sample,
  pick: u8,
  to: Spot,
) {
  var setup = sample.setup()
  cellar = Cellar(Phrase(setup.phrase), setup.potatoes.size)
  before = settle(cellar, setup.potatoes)
  held = before[Int(pick) % before.size]
  others = before.filter(it => it != held)
  landing = nearest_place(cellar, others, held.variety, cell_at(cellar, to)) else panic("no room")
  arranging.move(edit setup, cellar, before, landing)
  expect settle(cellar, setup.potatoes) == before.map(it => if it == held { landing } else { it })
}
