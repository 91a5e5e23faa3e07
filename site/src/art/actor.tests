import ../rules/phrase { Phrase }
import ../rules/samples { Sample }
import ./shape { unit }

test "every tile is drawn in a place of its own, and no leaf touches the words" (sample: Sample) {
  setup = sample.setup()
  cellar = Cellar(Phrase(setup.phrase), setup.potatoes.size)
  entrants = placement.settle(cellar, setup.potatoes)
  run = race.run(cellar, entrants, setup.seed)
  var places = List<Text>()
  for i, actor in cast(cellar, entrants, run) {
    plant = run.plants[i]
    looks = actor.tiles.map(tile => tile.look_at(running_time(run)))
    counts = tiles.Part.all.map(part => looks.count(it => it.part == part))
    expect counts == [
      38 + plant.bud + plant.flesh,
      plant.root.size,
      plant.lettering.size,
      plant.climb.size,
      plant.leaves,
    ]
    for look in looks {
      if look.part == :leaf {
        expect look.pose.point.y + 22.0 * look.pose.scale < F64((cellar.panel.top + 2) * unit)
      } else {
        places.push(look.pose.point.svg())
      }
    }
  }

  expect Set.of(places).size == places.size
}
