import ../rules/samples { Sample, heap, odd_phrases, stage }
import ../rules/setup { Setup, Spot }
import ./frames { Frame, difference }
import ./projector { Film }
import ./tiles { Part, Trip }

fn look_at(part: Part, x: F64) -> Look {
  Look { part, pose: Pose { point: Point(x, 10.0), angle: 0.0, scale: 1.0 }, tint: grout }
}

// A race of 5.3 seconds makes a loop of 10.
test "a tile flies out on time, changes its look as it lands, and flies home for the next loop" {
  tile = Tile {
    home: look_at(:tuber, 10.0),
    trip: Trip { to: look_at(:letter, 90.0), lands_at: 2000 },
  }

  drawn = Loop(5300).tile(tile).words().list().join(" ")
  expect drawn.contains(
    `keyTimes="0;0.162;0.2;0.88;0.95;1" values="10 10;10 10;90 10;90 10;10 10;10 10"`
  )

  (at_home, some(away)) = drawn.cut_text("class='letter'") else panic("it never becomes a letter")
  timing = `calcMode="discrete" keyTimes="0;0.2;0.88" dur="10000ms" repeatCount="indefinite"`
  expect at_home.contains(`values="inline;none;inline" ` + timing)
  expect away.contains(`values="none;inline;none" ` + timing)
}

data Showing { film: Film, actors: List<Actor>, won_at: Int, over_at: Int }

fn Showing.new(setup: Setup) -> Showing {
  staged = stage(setup)
  actors = actor.cast(staged.cellar, staged.entrants, staged.race)
  over_at = actor.running_time(staged.race)
  captions = Captions {
    title: "title",
    headline: "headline",
    names: actors.map(_ => "name"),
    results: actors.map(_ => ("result", grout)),
    footnote: "footnote",
  }

  film = Film(svg(staged.cellar, actors, staged.race, captions))
  Showing { film, actors, won_at: staged.race.won_at, over_at }
}

// Asks the actors what to draw, as the page does. poster_button.tests reads the page itself, which
// is too slow to do for more than a few moments.
fn Showing.race_at(self, now: Int) -> Frame {
  var frame = Frame {}
  for actor in @actors {
    variety = actor.entrant.variety
    for it in actor.tiles.map(tile => tile.look_at(now)) {
      frame.add_tile("{it.part.name} {it.part.outline} {it.tint.color()}", it.pose.svg())
    }

    color = stems.tint(variety).color()
    for stem in actor.stems {
      style = "{color} {stem.weight.width} {stem.weight.opacity}"
      if stem.is_grown(now) { frame.add_stem(style, stem.path(), true) }
      if stem.is_growing(now) { frame.add_stem(style, stem.until(now).path(), false) }
    }

    expression = actor.expression_at(now)
    frame.faces += face.shapes(variety, expression.mood).map(it => {
      "{expression.pose.svg()} {it.path} {paint(it.fill)} {paint(it.stroke)} {it.width}"
    })
  }

  frame
}

// The times at which a tile leaves or lands, a stem starts, ends or withers, or a face changes.
fn Showing.cues(self) -> List<Int> {
  var times = List<Int>()
  for actor in @actors {
    landings = actor.tiles.filter_map(tile => tile.trip?.lands_at)
    times += landings + landings.map(time => time - flight_time)
    times += actor.stems.map(it => it.start) + actor.stems.map(it => it.end)
    times += actor.stems.filter_map(it => it.withers_at)
      + actor.expressions[1..].map(it => it.since)
  }

  Map.of(times, time => (time, true)).keys()
}

fn Showing.expect_in_step_at(self, now: Int) {
  expect difference(@film.frame_at(now), @race_at(now)).map(it => "at {now} ms, {it}") == none
}

test "a poster changes in the same millisecond as its race, every time" {
  set_time_limit(120s)
  showing = Showing(heap("i:", 2, Spot { x: 200, y: 200 }))
  expect showing.actors.any(actor => actor.stems.any(it => it.withers_at is not none))
  for cue in showing.cues() {
    for now in [cue - 1, cue] { showing.expect_in_step_at(now) }
  }
}

test "any race's poster is in step with it at any moment" (sample: Sample, percent: u8) {
  set_time_limit(120s)
  showing = Showing(sample.setup())
  showing.expect_in_step_at(showing.over_at * (Int(percent) % 101) / 100)
}

test "the oddest phrases' posters are in step from start to finish" {
  set_time_limit(120s)
  showing = Showing(heap(odd_phrases[each(0..odd_phrases.size)], 2, Spot { x: 0, y: 0 }))
  for sixth in 0..=6 { showing.expect_in_step_at(showing.over_at * sixth / 6) }
}

test "a poster holds the finish, and then goes back to the start with no jump as it loops" {
  showing = Showing(heap("hi", 5, Spot { x: 500, y: 900 }))
  expect difference(showing.film.frame_at(showing.over_at + 3499), showing.race_at(showing.over_at))
    == none
  for early in [500, 1] {
    expect difference(showing.film.frame_at(showing.film.length - early), showing.race_at(0))
      == none
  }
}

test "a poster keeps the result back until the race is won, unless it can't be animated" {
  showing = Showing(heap("hi", 2, Spot { x: 500, y: 900 }))
  for now in [0, showing.won_at - 1, showing.film.length - 1] {
    expect showing.film.words_at(now) == ["name", "name", "Who will reach the light?", "footnote"]
  }

  for now in [some(showing.won_at), some(showing.over_at), some(showing.over_at + 3499), none] {
    expect showing.film.words_at(now)
      == ["name", "name", "headline", "result", "result", "footnote"]
  }

  expect difference(showing.film.frame_at(none), showing.race_at(showing.over_at)) == none
}
