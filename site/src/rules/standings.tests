import ./arranging
import ./phrase
import ./samples { Sample, stage }
import ./setup { Seed }

fn races_of(first: Setup) -> List<Race> {
  staged = stage(first)
  run_heats(first, staged.cellar, staged.entrants)
}

fn lines(first: Setup, counted: Int) -> List<Text> {
  after(first, races_of(first)[..counted]).map(it => {
    points = it.tally.points.map(points => "{points}").join("+")
    "{it.place} {first.names()[it.tally.friend]} {points} ({it.tally.written})"
  })
}

fn with_seed(seed: Seed) -> Setup { Setup { ..Setup.opening(), seed } }

test "before any heat has counted, everyone shares first place" {
  expect lines(Setup.opening(), 0) == ["1 Otis  (0)", "1 Mabel  (0)", "1 Priya  (0)"]
}

test "most points leads" {
  expect lines(Setup.opening(), 3)
    == ["1 Priya 3+3+3 (228)", "2 Mabel 1+1+0 (259)", "3 Otis 0+0+0 (284)"]
}

test "then most heats won" {
  expect lines(with_seed(157), 3)
    == ["1 Mabel 0+3+3 (250)", "2 Priya 3+0+0 (253)", "3 Otis 1+1+1 (268)"]
}

test "then most tiles written" {
  expect lines(with_seed(1), 3)
    == ["1 Priya 1+0+3 (263)", "2 Mabel 3+1+0 (239)", "3 Otis 0+3+0 (269)"]
}

test "two potatoes race four heats, and can end level" {
  var first = with_seed(135)
  arranging.remove(edit first, 2)
  expect lines(first, 4) == ["1 Otis 2+0+2+0 (514)", "1 Mabel 0+2+0+2 (514)"]
  expect leaders(after(first, races_of(first))) == [0, 1]
}

test "five potatoes race five, and rivals who end at one height take no points from each other" {
  var first = Setup { ..with_seed(9997), phrase: "Who buys lunch?" }
  for _ in 0..2 { arranging.add(edit first, arranging.roomiest_spot(first)) }
  expect lines(first, 5) == [
    "1 Wen 5+1+1+5+5 (188)",
    "2 Otis 0+5+5+0+1 (210)",
    "3 Mabel 0+3+3+1+1 (191)",
    "4 Priya 3+1+0+2+1 (184)",
    "5 Chip 0+0+1+3+0 (192)",
  ]
}

test "the place after two who are level is third" {
  tallies =
    List.filled_by(3, friend => Tally { friend, points: [min(friend, 1)], wins: 0, written: 9 })
  expect rank(tallies).map(it => (it.place, it.tally.friend)) == [(1, 1), (1, 2), (3, 0)]
}

// This retypes the names and keeps score on paper, as people did before there were matches.
test "the standings are those of so many ordinary races" (sample: Sample) {
  set_time_limit(120s)
  first = Setup {
    ..sample.setup(),
    phrase: phrase.first_characters("I" + sample.setup().phrase, 4),
  }

  races = races_of(first)
  expect races.size == if sample.rivals == 2 { 4 } else { sample.rivals }

  var typed = copy first, paper = Map.of(first.names(), name => (name, (0, 0, 0)))
  for number, heat in races {
    ordinary = stage(typed).race
    expect heat == ordinary and heats.setup_of(first, number + 1) == typed
    names = typed.names()
    for i, plant in ordinary.plants {
      won = if plant.leaves > 0 { 1 } else { 0 }
      beaten = ordinary.plants.count(it => it.climb.size < plant.climb.size)
      (points, wins, written) = paper[names[i]]
      paper[names[i]] = (points + beaten + won, wins + won, written + plant.lettering.size)
      typed.potatoes[(i + 1) % names.size].name = names[i]
    }

    typed.seed = if typed.seed == 9999 { 1 } else { typed.seed + 1 }
    found = after(first, races[..number + 1])
    expect found.map(it => (it.tally.total(), it.tally.wins, it.tally.written))
      == paper.values().sorted().reversed()
    for it in found {
      expect it.tally.merit() == paper[first.names()[it.tally.friend]]
    }
  }
}
