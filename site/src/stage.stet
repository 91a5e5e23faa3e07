// The cellar on the page. The wall is a picture of its own, so that a frame needn't repaint it.
import ./art/shape { Shape, paint, unit }
import ./art/tiles
import ./art/wall
import ./game

pub view Stage() {
  live view_box = "0 0 {game.cellar.width * unit} {game.cellar.height * unit}"

  <div class="stage">
    <svg class="wall" viewBox={@view_box} aria-hidden="true">
      <Shapes shapes={wall.tiles(game.cellar)}/>
      <g class="grooves"><Shapes shapes={[wall.grooves(game.cellar)]}/></g>
    </svg>
    <svg id="cellar" viewBox={@view_box} role="group" aria-label="The cellar">
      for entrant in game.entrants key entrant.variety {
        <g class="tiles {entrant.variety.name}">
          for i, tile in tiles.of_potato(entrant, game.cellar.body(entrant.variety)) key i {
            <path d={tiles.square} fill="{tile.skin.color()}" transform={tile.home.svg()}/>
          }
        </g>
      }
    </svg>
  </div>
}

view Shapes(shapes: [Shape]) {
  for i, it in shapes key i {
    <path d={it.path} fill="{paint(it.fill)}" stroke="{paint(it.stroke)}" stroke-width={it.width}/>
  }
}
