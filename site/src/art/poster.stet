// A race as one SVG file that loops by itself, with no script. At the end of each loop the tiles
// fly home. A viewer that can't animate shows the finish, since that's what the attributes say.
//
// Html won't take numbers in an animation's attributes, so it's used only for what people typed.
import markup { Html }
import ../rules/cellar { Cellar }
import ../rules/race { Race }
import ./actor { Actor }
import ./face
import ./legend { Captions, Legend, Line, strip }
import ./name_tag { NameTag }
import ./shape { Point, Pose, Shape, Tint, grout, paint, unit }
import ./stems { Stem }
import ./tiles { Look, Tile, flight_time }
import ./wall

// These are in milliseconds.
const hold_time = 3500
const return_time = 700
const rest_time = 500

// The times at which the finish stops being shown, the tiles are home, and the loop starts again.
data Loop { held_until: Int, home_at: Int, length: Int }

fn Loop.new(over_at: Int) -> Loop {
  held_until = over_at + hold_time
  home_at = held_until + return_time
  Loop { held_until, home_at, length: home_at + rest_time }
}

pub fn svg(cellar: Cellar, actors: [Actor], race: Race, captions: Captions) -> Text {
  timing = Loop(actor.running_time(race))
  var layers = (wall.tiles(cellar) + [wall.grooves(cellar)]).map(it => path(it))
  for actor in actors {
    layers += actor.stems.map(it => timing.stem(it, stems.tint(actor.entrant.variety)))
  }

  for i, actor in actors { layers.push(timing.potato(actor, captions.names[i])) }
  legend = Legend(captions)
  layers.push(timing.legend(cellar, legend, race.won_at))

  side = cellar.width * unit
  height = cellar.height * unit + in_units(cellar, legend.height)
  title: Html = "<title>{captions.title}</title>"
  """
    <svg xmlns="http://www.w3.org/2000/svg" viewBox="0 0 {side} {height}"
      style="background: {grout.color()}" stroke-linecap="round" stroke-linejoin="round"
      text-anchor="middle" font-weight="bold" font-family="{name_tag.font}">
    {title.xml()}
    <rect width="{side}" height="{height}" fill="{grout.color()}"/>
    {layers.join("")}
    </svg>
    """
}

// The result is kept back until the race is won.
fn Loop.legend(self, cellar: Cellar, legend: Legend, won_at: Int) -> Text {
  answer = legend.answer.map(it => legend_line(cellar, it)).join("")
  (legend.title.map(it => legend_line(cellar, it)) else "")
    + @hidden_between(won_at, @home_at, legend_line(cellar, legend.question))
    + @shown_between(won_at, @home_at, answer)
    + legend_line(cellar, legend.footnote)
}

fn legend_line(cellar: Cellar, line: Line) -> Text {
  width = cellar.width * unit
  baseline = Point(F64(width / 2), F64(cellar.height * unit + in_units(cellar, line.depth)))
  size = name_tag.size_to_fit(line.words, width * 9 / 10, in_units(cellar, line.size))
  text(line.words, baseline, size, line.tint)
}

// Converts one of the legend's measures. A strip is what the cellar lacks of being square.
fn in_units(cellar: Cellar, measure: Int) -> Int {
  (cellar.width - cellar.height) * unit * measure / strip
}

fn Loop.potato(self, actor: Actor, name: Str) -> Text {
  tag = NameTag(actor.entrant, name)
  faces = List.filled_by(actor.expressions.size, i => @face(actor, i))
  label = path(tag.board()) + text(name, tag.baseline(), tag.font_size, tag.tint)
  label + actor.tiles.map(it => @tile(it)).join("") + faces.join("")
}

fn Loop.face(self, actor: Actor, number: Int) -> Text {
  expression = actor.expressions[number]
  shapes = face.shapes(actor.entrant.variety, expression.mood).map(it => path(it)).join("")
  drawing = "<g transform='{expression.pose.svg()}'>{shapes}</g>"
  until = actor.expressions.get(number + 1)?.since else @home_at
  if number == 0 {
    @hidden_between(until, @home_at, drawing)
  } else {
    @shown_between(expression.since, until, drawing)
  }
}

fn Loop.tile(self, tile: Tile) -> Text {
  home = tile.home.pose.point.svg()
  trip =
    tile.trip else return "<g class='tile' transform='translate({home})'>{look(tile.home)}</g>\n"
  away = trip.to.pose.point.svg()
  (departs, lands) = (@share(trip.lands_at - flight_time), @share(trip.lands_at))
  before = @hidden_between(trip.lands_at, @held_until, look(tile.home))
  after = @shown_between(trip.lands_at, @held_until, look(trip.to))
  """
    <g class="tile" transform="translate({away})">{before}{after}
    <animateTransform attributeName="transform" type="translate"
      keyTimes="0;{departs};{lands};{@share(@held_until)};{@share(@home_at)};1"
      values="{home};{home};{away};{away};{home};{home}" dur="{@length}ms" repeatCount="indefinite"/></g>
    """
}

fn Loop.stem(self, stem: Stem, tint: Tint) -> Text {
  drawing = """
    <path d="{stem.path()}" fill="none" stroke="{tint.color()}" stroke-width="{stem.weight.width}"
      stroke-opacity="{stem.weight.opacity}" pathLength="9999" stroke-dasharray="9999">
    <animate attributeName="stroke-dashoffset" values="9999;9999;0;0"
      keyTimes="0;{@share(stem.start)};{@share(stem.end)};1" dur="{@length}ms" repeatCount="indefinite"/></path>
    """
  @shown_between(stem.start, stem.withers_at else @held_until, drawing)
}

fn Loop.shown_between(self, from: Int, until: Int, content: Str) -> Text {
  at_finish = if until >= @held_until { "inline" } else { "none" }
  """
    <g display="{at_finish}">{content}<animate attributeName="display" values="none;inline;none"
      calcMode="discrete" keyTimes="0;{@share(from)};{@share(until)}"
      dur="{@length}ms" repeatCount="indefinite"/></g>
    """
}

fn Loop.hidden_between(self, from: Int, until: Int, content: Str) -> Text {
  """
    <g display="none">{content}<animate attributeName="display" values="inline;none;inline"
      calcMode="discrete" keyTimes="0;{@share(from)};{@share(until)}"
      dur="{@length}ms" repeatCount="indefinite"/></g>
    """
}

// A time as a fraction of the loop, to six places, which is well within a millisecond.
fn Loop.share(self, time: Int) -> F64 { F64(time * 1_000_000 / @length) / 1_000_000.0 }

fn look(it: Look) -> Text {
  pose = Pose { ..it.pose, point: Point(0.0, 0.0) }
  "<path class='{it.part.name}' d='{it.part.outline}' fill='{it.tint.color()}' transform='{pose.svg()}'/>"
}

fn path(it: Shape) -> Text {
  "<path d='{it.path}' fill='{paint(it.fill)}' stroke='{paint(it.stroke)}' stroke-width='{it.width}'/>\n"
}

fn text(words: Str, baseline: Point, size: Int, tint: Tint) -> Text {
  element: Html = "<text x='{baseline.x}' y='{baseline.y}' font-size='{size}' fill='{tint.color()}'>{words}</text>\n"
  element.xml()
}
