// A match's standings, and the heats that can be watched again.
import icons { Icon }
import ./art/tints
import ./commentary
import ./game
import ./list_panel
import ./match_controls
import ./rules/standings { Standing }

pub view Scoreboard() {
  <section class="standings">
    <header>
      <h2>"Standings"</h2>
      <button class="small" on.click={list_panel.leave_match()}>
        <Icon name={icons.log_out}/>"Leave the match"
      </button>
    </header>
    <Table/>
    if game.contest.counted() > 0 { <CountedHeats/> }
    <small>
      "In each heat, you score a point for every rival who ends with fewer tiles of the climb, and "
      "one more for winning. Most points leads, then most heats won, then most tiles written."
    </small>
  </section>
}

// This is plain markup, since importing extra/data_table takes an opt-out from the safety checks.
view Table() {
  <div class="scroller" role="region" aria-label="Standings" tabindex="0">
    <table aria-label="Standings">
      <thead>
        <tr>
          <th scope="col" class="numeric">"#"</th>
          <th scope="col">"Name"</th>
          <th scope="col">"By heat"</th>
          <th scope="col" class="numeric">"Total"</th>
          <th scope="col" class="numeric">"Tiles"</th>
        </tr>
      </thead>
      <tbody>
        for standing in game.standings key standing.tally.friend {
          <Line standing={standing}/>
        }
      </tbody>
    </table>
  </div>
}

view Line(standing: Standing) {
  live potato = game.contest.potato_of(standing.tally.friend)

  <tr style.--sprout="{tints.sprout(@potato.variety).color()}">
    <td class="numeric">"{standing.place}"</td>
    <td class="wrap">{@potato.label()}</td>
    <td>{commentary.points_by_heat(standing.tally)}</td>
    <td class="numeric">"{standing.tally.total()}"</td>
    <td class="numeric">"{standing.tally.written}"</td>
  </tr>
}

view CountedHeats() {
  fn watch(heat: Int) {
    game.play_heat(heat)
    match_controls.bring_into_view()
  }

  <div class="counted">
    "Watch heat"
    for heat in 1..=game.contest.counted() {
      <button
        class="small"
        aria-label="Watch heat {heat} again"
        aria-current={heat == game.contest.heat()}
        on.click={watch(heat)}
      >
        <Icon name={icons.play}/>"{heat}"
      </button>
    }
  </div>
}
