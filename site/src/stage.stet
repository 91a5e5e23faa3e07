// The cellar on the page. The wall is a picture of its own, so that a frame needn't repaint it.
import ./art/shape { Shape, paint, unit }
import ./art/wall
import ./drawing { Face, Shapes, Sparks, Stems, Tag, Tiles, Tips }
import ./game
import ./playback

pub view Stage() {
  live view_box = "0 0 {game.cellar.width * unit} {game.cellar.height * unit}"

  <div class="stage">
    <svg class="wall" viewBox={@view_box} aria-hidden="true">
      <Shapes shapes={wall.tiles(game.cellar)}/>
      <g class="grooves"><Shapes shapes={[wall.grooves(game.cellar)]}/></g>
    </svg>
    <svg id="cellar" viewBox={@view_box} role="group" aria-label="The cellar">
      for actor in game.actors key actor.entrant.variety {
        <Stems actor={actor} now={playback.now}/>
      }
      for i, actor in game.actors key actor.entrant.variety {
        <g class="potato {actor.entrant.variety.name}">
          <Tag entrant={actor.entrant} name={game.names[i]}/>
          <Tiles actor={actor} now={playback.now}/>
          <Face actor={actor} now={playback.now}/>
        </g>
        <Tips actor={actor} now={playback.now}/>
      }
      <Sparks cuts={game.race.cuts} now={playback.now}/>
    </svg>
  </div>
}
