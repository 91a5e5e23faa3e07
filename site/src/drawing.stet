// Draws the pictures from art/ on the page.
import ./art/actor { Actor }
import ./art/face
import ./art/name_tag { NameTag }
import ./art/shape { Shape, center_of, paint }
import ./art/stems { Stem, Weight }
import ./art/tag_layout
import ./art/tiles { Tile, flight_time }
import ./art/tints
import ./rules/placement { Entrant }
import ./rules/writing { Cut }

const spark_time = 500.0

pub view Shapes(shapes: [Shape]) {
  for i, it in shapes key i {
    <path d={it.path} fill="{paint(it.fill)}" stroke="{paint(it.stroke)}" stroke-width={it.width}/>
  }
}

pub view Tiles(actor: Actor, now: Int) {
  <g class="tiles {actor.entrant.variety.name}">
    for i, tile in actor.tiles key i {
      // A tile's clock runs only during its flight, so the others aren't drawn again.
      lands_at = tile.trip?.lands_at else 0
      <OneTile tile={tile} now={now.clamp(lands_at - flight_time, lands_at)}/>
    }
  </g>
}

view OneTile(tile: Tile, now: Int) {
  live look = tile.look_at(now)

  <path
    class={@look.part.name}
    d={@look.part.outline}
    fill="{@look.tint.color()}"
    transform={@look.pose.svg()}
  />
}

pub view Stems(actor: Actor, now: Int) {
  live grown = actor.stems.filter(stem => stem.is_grown(now))

  <g class="stems" fill="none" stroke="{stems.tint(actor.entrant.variety).color()}">
    <StemPaths stems={@grown}/>
    <StemPaths stems={growing(actor, now)}/>
  </g>
}

view StemPaths(stems: [Stem]) {
  for weight in Weight.all {
    path = stems.filter(stem => stem.weight == weight).map(stem => stem.path()).join("")
    <path class={weight.name} d={path} stroke-width={weight.width} stroke-opacity={weight.opacity}/>
  }
}

// The glowing tip of each shoot that's on the move.
pub view Tips(actor: Actor, now: Int) {
  <g class="tips" stroke="{tints.sprout(actor.entrant.variety).color()}">
    for i, stem in growing(actor, now) key i {
      <circle cx={stem.to.x} cy={stem.to.y} r="6"/>
    }
  </g>
}

fn growing(actor: Actor, now: Int) -> List<Stem> {
  actor.stems.filter(stem => stem.is_growing(now)).map(stem => stem.until(now))
}

pub view Face(actor: Actor, now: Int) {
  live expression = actor.expression_at(now)

  <g class="face {@expression.mood.name}" transform={@expression.pose.svg()}>
    <Shapes shapes={face.shapes(actor.entrant.variety, @expression.mood)}/>
  </g>
}

pub view Tag(tag: NameTag, name: Str) {
  <g class="name-tag">
    <Shapes shapes={[tag.board()]}/>
    <text
      x={tag.baseline().x}
      y={tag.baseline().y}
      font-size={tag.font_size}
      textLength={tag.set_width}
      lengthAdjust="spacingAndGlyphs"
      fill="{tag.tint.color()}"
    >
      {name}
    </text>
  </g>
}

pub view Tie(entrant: Entrant, tag: NameTag) {
  if tag_layout.string(entrant, tag.area) is some(it) {
    <path
      class="string"
      d="M{it.to.x} {it.to.y}L{it.from.x} {it.from.y}"
      stroke="{tag.tint.color()}"
    />
  }
}

// A ring of sparks flies out wherever one sprout has just cut another off.
pub view Sparks(cuts: [Cut], now: Int) {
  for i, cut in cuts key i {
    age = F64(now - cut.time) / spark_time
    if 0.0 <= age < 1.0 {
      center = center_of(cut.cell)
      <circle
        class="spark"
        cx={center.x}
        cy={center.y}
        r={14.0 + 36.0 * age}
        opacity={1.0 - age * age}
        pathLength="40"
      />
    }
  }
}
