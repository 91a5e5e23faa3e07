type PotatoSize = Int where 80 <= it <= 460

test "a potato stays in one piece however far it shrivels" (variety: Variety, size: PotatoSize) {
  cells = Body(variety, size).cells
  expect Set.of(cells).size == size
  for i in 1..size { expect cells[..i].any(cell => cell.steps_to(cells[i]) == 1) }
}
