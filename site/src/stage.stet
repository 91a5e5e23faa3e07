// The cellar on the page. The wall is a picture of its own, so that a frame needn't repaint it.
import page
import ./art/actor { Actor }
import ./art/shape { Point, unit }
import ./art/tag_layout
import ./art/wall
import ./dragging { Handle }
import ./drawing { Face, Shapes, Sparks, Stems, Tag, Tie, Tiles, Tips }
import ./game
import ./playback
import ./rules/grid { Area }
import ./rules/setup { Spot }
import ./rules/variety { Variety }

pub view Stage() {
  // The cellar's width on the screen, in pixels. The tags keep their usual size until it's known.
  var width = 0.0
  live view_box = "0 0 {game.cellar.width * unit} {game.cellar.height * unit}"
  live font_size = if @width < 1.0 { 0 } else { tag_layout.readable_size(game.cellar, @width) }
  live tags = tag_layout.arrange(game.cellar, game.entrants, game.names, @font_size)

  task measure {
    await page.watch_rect("#cellar", box => @width = box?.width else 0.0)
  }

  <div class="stage">
    <svg class="wall" viewBox={@view_box} aria-hidden="true">
      <Shapes shapes={wall.tiles(game.cellar)}/>
      <g class="grooves"><Shapes shapes={[wall.grooves(game.cellar)]}/></g>
    </svg>
    <svg id="cellar" viewBox={@view_box} role="presentation" on.click={drop_potato(event)}>
      for actor in game.actors key actor.entrant.variety {
        <Stems actor={actor} now={playback.now}/>
      }
      if dragging.landing is some(landing) { <Landing bed={landing.bed}/> }
      for i, entrant in game.entrants key entrant.variety {
        <Carried variety={entrant.variety}><Tie entrant={entrant} tag={@tags[i]}/></Carried>
      }
      for actor in game.actors key actor.entrant.variety {
        <Potato actor={actor}/>
        <Tips actor={actor} now={playback.now}/>
      }
      <Sparks cuts={game.race.cuts} now={playback.now}/>
      // The tags come last, so that no tile or root hides a name.
      for i, entrant in game.entrants key entrant.variety {
        <Carried variety={entrant.variety}><Tag tag={@tags[i]} name={game.names[i]}/></Carried>
      }
    </svg>
    if not game.is_match {
      for i, entrant in game.entrants key entrant.variety {
        <Handle entrant={entrant} name={game.names[i]} tag={@tags[i].area}/>
      }
    }
  </div>
}

view Potato(actor: Actor) {
  <Carried variety={actor.entrant.variety}>
    <g class="potato {actor.entrant.variety.name}">
      <Tiles actor={actor} now={playback.now}/>
      <Face actor={actor} now={playback.now}/>
    </g>
  </Carried>
}

// What's in this drops in with its potato, and goes with it in a drag.
view Carried(variety: Variety, children: view()) {
  live offset = dragging.offset_of(variety) else Point(0.0, 0.0)

  <g transform="translate({@offset.svg()})">
    <g class="carried {variety.name}">children()</g>
  </g>
}

view Landing(bed: Area) {
  <rect
    class="landing"
    x={bed.left * unit}
    y={bed.top * unit}
    width={bed.width() * unit}
    height={bed.height() * unit}
    rx="40"
  />
}

// A stray tap mustn't wipe out a race that's on show.
fn drop_potato(event: PointerEvent) {
  if playback.has_begun { return }
  x = (event.x * 1000.0 / event.width).to_int_clamped(0, 999)
  y = (event.y * 1000.0 / event.height).to_int_clamped(0, 999)
  game.add_potato(Spot { x, y })
}
