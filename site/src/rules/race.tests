import ./cellar { sill }
import ./grid { Cell }
import ./ration { Rivals }
import ./samples { Sample, Staged, any_phrase, heap, odd_phrases, stage }
import ./setup { Setup, Spot }

fn expect_fair(setup: Setup) {
  Staged { cellar, race, .. } = stage(setup)
  var tiled = List<Cell>()
  for plant in race.plants {
    steps = plant.root + plant.lettering + plant.climb
    tiled.extend(steps.map(step => step.to))
    expect steps.all(step => step.start < step.end <= race.won_at)
    for i in 1..steps.size { expect steps[i - 1].end <= steps[i].end }
    expect plant.lettering.all(step => step.end <= race.phrase_full_at)
    expect plant.climb.all(step => step.start > race.phrase_full_at)
  }

  expect Set.of(tiled).size == tiled.size
  expect Set.of(tiled.filter(cell => cellar.panel.has(cell)))
    == Set.of(cellar.grooves.map(it => it.cell))
  expect race.plants[race.winner].climb.last()?.to.y == sill + 1
}

test "tiles are laid in order, one to a cell, and the panel shows just the phrase" (
  sample: Sample,
) {
  expect_fair(sample.setup())
}

test "so they are for the oddest phrases, with the potatoes in a heap" {
  expect_fair(heap(odd_phrases[each(0..odd_phrases.size)], each(2..=5), Spot { x: 0, y: 0 }))
}

// The claims say where the lettering ends up, and would let a sprout start from a rival's tile.
test "a sprout grows only from a cell that its own potato has reached" (
  seed: u32,
  rivals: Rivals,
  spot: Spot,
) {
  set_time_limit(120s)
  staged = stage(heap(any_phrase(seed), rivals, spot))
  for i, plant in staged.race.plants {
    steps = plant.root + plant.creeps + plant.lettering + plant.climb
    for step in steps {
      expect step.from == staged.entrants[i].center
        or steps.any(earlier => earlier.to == step.from and earlier.end < step.end)
    }
  }
}

test "the same placement and seed give the same race" (sample: Sample) {
  expect stage(sample.setup()).race == stage(sample.setup()).race
}

fn three_friends(seed: Seed) -> Race {
  var setup = heap("best spuds forever", 3, Spot { x: 160, y: 220 })
  setup.potatoes[1].spot = Spot { x: 480, y: 850 }
  setup.potatoes[2].spot = Spot { x: 840, y: 220 }
  setup.seed = seed
  stage(setup).race
}

test "over many seeds each potato wins its share, and a hog often stalls" {
  races = List.filled_by(100, i => three_friends(i + 1))
  for potato in 0..3 { expect races.count(race => race.winner == potato) >= 20 }
  expect races.count(race => race.plants.any(it => it.flesh == 0 and it.leaves == 0)) >= 50
}

// The bolt looks only at the times, so every step is to the same cell.
fn ascent_at(pace: Int) -> Ascent {
  List.filled_by(climb_length, i => {
    Step { from: Cell(0, 0), to: Cell(0, 0), start: i * pace, end: (i + 1) * pace }
  })
}

test "a hog that leads stalls a tile short, and a dead heat goes to the earlier potato" {
  var plants = [Plant(20), Plant(13), Plant(14), Plant(20)]
  expect bolt(edit plants, [200, 50, 100, 100].map(pace => ascent_at(pace))) == (2, 1400)
  expect plants.map(it => (it.climb.size, it.leaves)) == [(7, 0), (13, 0), (14, 22), (13, 0)]
}
