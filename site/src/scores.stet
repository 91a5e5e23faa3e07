// The race in words and figures. Every figure is a count of the tiles that are drawn.
import ./art/tiles { Part }
import ./commentary
import ./game
import ./playback
import ./rules/ration { climb_length }
import ./rules/setup { most_potatoes }

pub view Commentary() {
  live remarks = commentary.remarks(game.race, game.cellar.letters)
  live latest = @remarks.last_where(remark => remark.time <= playback.now)

  <p class="commentary" class.racing={playback.has_begun} role="status">
    if playback.has_begun and @latest is some(remark) {
      {remark.event.sentence(game.names)}
    } else if game.is_match {
      "After each heat, everyone moves on to the next potato."
    } else if game.names.size < most_potatoes {
      "Drag the potatoes about, or tap the wall to drop in another."
    } else {
      "The cellar is full. Drag the potatoes where you want them."
    }
  </p>
}

// The bar shows the tiles that a potato has left to race with, and its notch what the climb costs.
pub view Score(position: Int) {
  live actor = game.actors[position]
  live whole = ration.flesh(game.cellar.grooves.size, game.cellar.rivals)
  live left = @whole - @actor.count([:root, :letter, :climb], playback.now)
  live written = @actor.count([:letter], playback.now)
  live outcome = commentary.outcome(game.race, position, playback.now)

  <small class="score" class.winner={@outcome is not none and position == game.race.winner}>
    <span>"Wrote {commentary.tiles(@written)}"</span>
    if @outcome is some(outcome) {
      <strong>{outcome}</strong>
    } else {
      <i
        style.--left="{@left * 100 / @whole}%"
        style.--notch="{climb_length * 100 / @whole}%"
        title="The climb costs {climb_length} tiles"
      ></i>
      <span class="left">"{@left} left"</span>
    }
  </small>
}

pub view Census() {
  <dl class="census" aria-label="Where the tiles are">
    <Count label="potato" parts={[:tuber]}/>
    <Count label="letter" parts={[:letter]}/>
    <Count label="stalk" parts={[:root, :climb]}/>
    <Count label="leaf" parts={[:leaf]}/>
    <Count label="tiles" parts={Part.all}/>
  </dl>
}

view Count(label: Str, parts: [Part]) {
  <div><dt>{label}</dt><dd>{game.actors.sum(actor => actor.count(parts, playback.now))}</dd></div>
}
