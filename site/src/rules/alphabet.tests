test "every letter, digit and common mark has strokes" {
  for character in "ABCDEFGHIJKLMNOPQRSTUVWXYZ0123456789!?.,'\":-+=/()&#@♥".chars {
    expect (glyph(character)?.cells.size else 0) > 0
  }
}

test "an L is read from the chart as a post and a foot" {
  post = List.filled_by(7, y => Cell(0, y))
  foot = List.filled_by(4, x => Cell(x + 1, 6))
  expect glyph('L') == Glyph { width: 5, cells: post + foot }
}

test "every glyph stays in its box, and no two look alike" {
  for character, shape in glyphs {
    expect shape.cells.all(cell => 0 <= cell.x < shape.width and 0 <= cell.y < letter_height)
    expect glyphs.all((other, other_shape) => other == character or other_shape != shape)
  }
}
