// The cellar on the page. The wall is a picture of its own, so that a frame needn't repaint it.
import ./art/actor { Actor }
import ./art/shape { Point, unit }
import ./art/wall
import ./dragging { Handle }
import ./drawing { Face, Shapes, Sparks, Stems, Tag, Tiles, Tips }
import ./game
import ./playback
import ./rules/grid { Area }
import ./rules/setup { Spot }

pub view Stage() {
  live view_box = "0 0 {game.cellar.width * unit} {game.cellar.height * unit}"

  <div class="stage">
    <svg class="wall" viewBox={@view_box} aria-hidden="true">
      <Shapes shapes={wall.tiles(game.cellar)}/>
      <g class="grooves"><Shapes shapes={[wall.grooves(game.cellar)]}/></g>
    </svg>
    <svg id="cellar" viewBox={@view_box} role="presentation" on.click={drop_potato(event)}>
      for actor in game.actors key actor.entrant.variety {
        <Stems actor={actor} now={playback.now}/>
      }
      if dragging.landing is some(landing) { <Landing bed={landing.bed}/> }
      for i, actor in game.actors key actor.entrant.variety {
        <Potato actor={actor} name={game.names[i]}/>
        <Tips actor={actor} now={playback.now}/>
      }
      <Sparks cuts={game.race.cuts} now={playback.now}/>
    </svg>
    if not game.is_match {
      for i, entrant in game.entrants key entrant.variety {
        <Handle entrant={entrant} name={game.names[i]}/>
      }
    }
  </div>
}

view Potato(actor: Actor, name: Str) {
  live offset = dragging.offset_of(actor.entrant.variety) else Point(0.0, 0.0)

  <g transform="translate({@offset.svg()})">
    <g class="potato {actor.entrant.variety.name}">
      <Tag entrant={actor.entrant} name={name}/>
      <Tiles actor={actor} now={playback.now}/>
      <Face actor={actor} now={playback.now}/>
    </g>
  </g>
}

view Landing(bed: Area) {
  <rect
    class="landing"
    x={bed.left * unit}
    y={bed.top * unit}
    width={bed.width() * unit}
    height={bed.height() * unit}
    rx="40"
  />
}

// A stray tap mustn't wipe out a race that's on show.
fn drop_potato(event: PointerEvent) {
  if playback.has_begun { return }
  x = (event.x * 1000.0 / event.width).to_int_clamped(0, 999)
  y = (event.y * 1000.0 / event.height).to_int_clamped(0, 999)
  game.add_potato(Spot { x, y })
}
