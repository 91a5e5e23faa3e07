import ./tiles { Part, Trip }

fn look_at(part: Part, x: F64) -> Look {
  Look { part, pose: Pose { point: Point(x, 10.0), angle: 0.0, scale: 1.0 }, tint: grout }
}

// A race of 5.3 seconds makes a loop of 10.
test "a tile flies out on time, changes its look as it lands, and flies home for the next loop" {
  tile = Tile {
    home: look_at(:tuber, 10.0),
    trip: Trip { to: look_at(:letter, 90.0), lands_at: 2000 },
  }

  drawn = Loop(5300).tile(tile).words().list().join(" ")
  expect drawn.contains(
    `keyTimes="0;0.162;0.2;0.88;0.95;1" values="10 10;10 10;90 10;90 10;10 10;10 10"`
  )

  (at_home, some(away)) = drawn.cut_text("class='letter'") else panic("it never becomes a letter")
  timing = `calcMode="discrete" keyTimes="0;0.2;0.88" dur="10000ms" repeatCount="indefinite"`
  expect at_home.contains(`values="inline;none;inline" ` + timing)
  expect away.contains(`values="none;inline;none" ` + timing)
}
