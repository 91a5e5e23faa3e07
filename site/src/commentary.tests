import ./rules/grid { Cell }
import ./rules/plant { Step }
import ./rules/writing { Cut }

fn step_at(time: Int) -> Step {
  Step { from: Cell(0, 0), to: Cell(0, 0), start: 0, end: time }
}

// It writes one tile at 9 seconds, and climbs a tile each second from 20.
fn climber(flesh: Size, height: Int) -> Plant {
  var plant = Plant(flesh)
  if plant.flesh > 0 { plant.lay_lettering(step_at(9000)) }
  for i in 0..height {
    if plant.flesh > 0 { plant.lay_climb(step_at(20_000 + i * 1000)) }
  }

  plant
}

fn sample_race() -> Race {
  Race {
    plants: [climber(1, 0), climber(14, 13), climber(15, 14), climber(30, 11)],
    ascents: [],
    winner: 2,
    cuts: [1000, 3000, 4000, 8000].map(time => Cut {
      time,
      cell: Cell(0, 0),
      letter: 1,
      taker: 3,
      loser: 0,
    }),
    phrase_full_at: 15_000,
    bolted_at: 19_000,
    won_at: 33_000,
  }
}

test "the race is called in order, leaving out cuts that there's no time to read" {
  names: List<Text> = ["Al", "Bo", "Cy", "Di"]
  expect remarks(sample_race(), ['H', 'I']).map(it => "{it.time} {it.event.sentence(names)}") == [
    "0 And they're off!",
    "3000 Di cuts Al off in the “I”.",
    "9000 Al has nothing left for the climb.",
    "15000 The phrase is full. Bolt for the keyhole!",
    "32000 Bo stalls 1 tile short!",
    "33000 Cy wins, and bursts into leaf!",
  ]
}

test "no outcome is given away early, and winning on the last tile isn't a stall" {
  race = sample_race()
  expect [0, 1, 2, 3].map(it => outcome(race, it, 31_999) else "") == ["ran dry", "", "", ""]
  expect [0, 1, 2, 3].map(it => outcome(race, it, 33_000) else "")
    == ["ran dry", "stalled 1 tile short", "reached the light", "beaten by 3 tiles"]
}

test "a match's champions are announced by name" {
  first = Setup.opening()
  expect celebration(first, [2]) == "Priya wins the match!"
  expect celebration(first, [0, 1]) == "Otis and Mabel share the match!"
  expect celebration(first, [0, 1, 2]) == "Otis, Mabel and Priya share the match!"
}
