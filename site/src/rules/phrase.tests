fn picture(phrase: Phrase) -> List<Text> {
  cells = phrase.grooves.map(groove => groove.cell)
  List.filled_by(phrase.height, y => {
    List.filled_by(phrase.width, x => if cells.has(Cell(x, y)) { "#" } else { "." }).join("")
  })
}

test "letters stand one tile apart" {
  phrase = Phrase("hi!")
  expect picture(phrase) == [
    "#...#.###..#",
    "#...#..#...#",
    "#...#..#...#",
    "#####..#...#",
    "#...#..#...#",
    "#...#..#....",
    "#...#.###..#",
  ]
  expect [0, 1, 2].map(letter => phrase.grooves.count(it => it.letter == letter)) == [17, 11, 6]
}

test "case, accents, curly marks and spare spaces are tidied away" {
  expect spell("  Zoë’s   café ❤️ ")
    == Spelling { text: "ZOE'S CAFE ♥", unknown: [], is_cut_short: false }
}

test "what can't be carved is reported" {
  expect spell("a%b%я") == Spelling { text: "AB", unknown: ['%', 'я'], is_cut_short: false }
  expect not spell("x".repeat(32)).is_cut_short
  expect spell("x".repeat(33)) == Spelling { text: "X".repeat(32), unknown: [], is_cut_short: true }
}

test "lines break between words, and only a very long word is split" {
  expect Phrase("hot spud").lines == ["HOT SPUD"]
  expect Phrase("best spuds forever").lines == ["BEST SPUDS", "FOREVER"]
  expect Phrase("congratulations").lines == ["CONGRATULATIONS"]
  expect Phrase("abcdefghijklmnopqr").lines == ["ABCDEFGHI", "JKLMNOPQR"]
  expect Phrase(" ").grooves.is_empty()
}

test "whatever is typed, no two letters touch" (typed: Text) {
  phrase = Phrase(typed)
  for groove in phrase.grooves {
    expect 0 <= groove.cell.x < phrase.width and 0 <= groove.cell.y < phrase.height
    expect phrase.grooves.all(it => it.letter == groove.letter or it.cell.steps_to(groove.cell) > 1)
  }
}
