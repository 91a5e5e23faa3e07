import ../rules/samples { Sample, Staged, stage }
import ../rules/setup { Seed, Setup }
import ./shape { unit }

test "every tile is drawn in a place of its own, and no leaf touches the words" (sample: Sample) {
  Staged { cellar, entrants, race: run } = stage(sample.setup())
  var places = List<Text>()
  for i, actor in cast(cellar, entrants, run) {
    plant = run.plants[i]
    looks = actor.tiles.map(tile => tile.look_at(running_time(run)))
    counts = tiles.Part.all.map(part => looks.count(it => it.part == part))
    expect counts == [
      38 + plant.bud + plant.flesh,
      plant.root.size,
      plant.lettering.size,
      plant.climb.size,
      plant.leaves,
    ]
    for look in looks {
      if look.part == :leaf {
        expect look.pose.point.y + 22.0 * look.pose.scale < F64((cellar.panel.top + 2) * unit)
      } else {
        places.push(look.pose.point.svg())
      }
    }
  }

  expect Set.of(places).size == places.size
}

// An X has eight diagonal joints, and no tiles that touch at a corner otherwise.
test "a stalk bridges every diagonal in a stroke, even where two shoots meet" (seed: Seed) {
  Staged { cellar, entrants, race: run } = stage(Setup { ..Setup.opening(), phrase: "x", seed })
  drawn = cast(cellar, entrants, run).flat_map(actor => actor.stems)
  joints = drawn.filter(it => {
    is_in_letter = cellar.panel.grown(-2).has(it.from.cell()) and cellar.panel.has(it.to.cell())
    it.weight == :stalk and is_in_letter and it.from.x != it.to.x and it.from.y != it.to.y
  })

  expect Set.of(joints.map(it => it.from.toward(it.to, 0.5).svg())).size == 8
}
