test "every lane runs unbroken from the panel to the keyhole, and none shares a cell" {
  rivals = each(2..=5)
  cellar = Cellar(Phrase(each(".", "best spuds forever")), rivals)
  var used = Set<Cell>()
  for number in 0..rivals {
    lane = cellar.lane(number)
    expect lane[0].y == cellar.panel.top - 1
    expect lane[13].y == sill + 1 and (lane[13].x - cellar.middle()).abs() <= 3
    for step, cell in lane {
      expect cellar.shaft().has(cell) and (step == 0 or cell.steps_to(lane[step - 1]) == 1)
      used.add(cell)
    }
  }

  expect used.size == rivals * 14
}

test "the cellar holds the phrase, with two clear tiles around it" {
  cellar =
    Cellar(Phrase(each("", "i", "♥".repeat(32), "a b c d e f g h i j k l m n o p")), each(2..=5))
  expect cellar.inside().holds(cellar.panel) and cellar.width * 3 == cellar.height * 4
  expect cellar.grooves.all(groove => cellar.panel.grown(-2).has(groove.cell))
}

test "HI has 28 grooves, so three potatoes get a share of 10 each" {
  expect Cellar(Phrase("hi"), 3).bodies.all(body => body.cells.size == 38 + 22 + 9 + 10 + 14)
}
