import ./phrase { Phrase }

fn russet_near(cellar: Cellar, wish: Cell) -> Entrant {
  placement.nearest_place(cellar, [], :russet, wish) else panic("no room")
}

test "a root runs unbroken to the panel, and a long one uses just its allowance" (seed: u16) {
  cellar = Cellar(Phrase("hi"), 2)
  entrant = russet_near(cellar, Cell(0, 0))
  var rng = random.new(seed)
  steps = route(cellar, entrant, edit rng)
  expect steps[0].from == entrant.center and cellar.panel.has(steps[steps.size - 1].to)
  expect steps.all(step => step.from.steps_to(step.to) == 1)
  for i in 1..steps.size { expect steps[i].from == steps[i - 1].to }

  plant = grow(cellar, 30, steps, Set())
  expect plant.root.size == 9 and plant.flesh == 21
}

test "a root passes behind a potato that's in its way" {
  cellar = Cellar(Phrase("i"), 2)
  entrants = [russet_near(cellar, Cell(7, 30)), russet_near(cellar, Cell(21, 30))]
  var rng = random.new(1)
  steps = route(cellar, entrants[0], edit rng)
  plant = grow(cellar, 30, steps, obstacles(cellar, entrants, 0, []))
  rival = cellar.body(:russet).cells.map(cell => cell.plus(entrants[1].center))
  expect steps.any(step => rival.has(step.to))
  expect plant.root.size > 0 and not plant.root.any(step => rival.has(step.to))
}
