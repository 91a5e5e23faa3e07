import ./samples { Sample, heap, renamed }
import ./setup { Spot }

test "the second heat has the next seed, and every name is one potato further down" {
  second = setup_of(Setup.opening(), 2)
  expect second.seed == 312 and second.names() == ["Priya", "Otis", "Mabel"]
  expect Setup { ..second, seed: 311 }.without_names() == Setup.opening().without_names()
}

test "seed 1 comes after 9999" {
  first = Setup { ..heap("I", 5, Spot { x: 0, y: 0 }), seed: 9997 }
  expect List.filled_by(count(first), i => setup_of(first, i + 1).seed) == [9997, 9998, 9999, 1, 2]
}

test "every name is on every variety once, or twice if there are two" (sample: Sample) {
  first = sample.setup()
  turns = List.filled_by(count(first), i => setup_of(first, i + 1).potatoes).flat_map(it => it)
  for name in first.names() {
    for potato in first.potatoes {
      expect turns.count(it => it.name == name and it.variety == potato.variety)
        == if sample.rivals == 2 { 2 } else { 1 }
    }
  }
}

fn can_start_with(names: [Text]) -> Bool { can_start(renamed(Setup.opening(), names)) }

test "a match needs names that differ by more than case and outer spaces" {
  for name in ["", "  ", "\u{a0}", "\u{3000}", "Otis", " otis", "PRIYA\u{a0}"] {
    expect not can_start_with(["Otis", name])
  }

  expect not can_start_with(["Zoë", "ZOË"]) and not can_start_with(["Zoë", "Zoe\u{308}"])
  for name in ["Otis 2", "O tis", "Ötis", "🥔"] { expect can_start_with(["Otis", name]) }
}

test "it needs something to write, too" {
  for typed in ["", "  ", "%", "\u{200b}"] {
    expect not can_start(Setup { ..Setup.opening(), phrase: typed })
  }

  expect can_start(Setup { ..Setup.opening(), phrase: "%." })
}
