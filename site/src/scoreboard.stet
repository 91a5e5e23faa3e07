// A match's standings, and the heats that can be watched again.
import fields
import icons { Icon }
import extra/data_table
import ./art/tints
import ./commentary
import ./game
import ./history
import ./rules/standings { Standing }
import ./rules/variety { Variety }

data Line { place: Int, name: Text, points: Text, total: Int, written: Int, variety: Variety }
Line is fields.Fields

fn line_for(standing: Standing) -> Line {
  potato = game.contest.potato_of(standing.tally.friend)
  Line {
    place: standing.place,
    name: potato.label(),
    points: commentary.points_by_heat(standing.tally),
    total: standing.tally.total(),
    written: standing.tally.written,
    variety: potato.variety,
  }
}

pub view Scoreboard() {
  live columns = [
    data_table.column("place", "#", sortable: false),
    data_table.column("name", "Name", sortable: false, cell_class: "wrap"),
    data_table.column("points", "By heat", sortable: false),
    data_table.column("total", "Total", sortable: false),
    data_table.column("written", "Tiles", sortable: false),
  ]
  live table =
    data_table.table(game.standings.map(it => line_for(it)), it => it.variety.name, @columns)

  <section class="standings">
    <header>
      <h2>"Standings"</h2>
      <button class="small" on.click={history.leave_match()}>
        <Icon name={icons.log_out}/>"Leave the match"
      </button>
    </header>
    <data_table.Table table={@table} label="Standings" cards={false}>
      view row(index, row) {
        <data_table.TableRow
          table={@table}
          index={index}
          row={row}
          style.--sprout="{tints.sprout(row.record.variety).color()}"
        />
      }
    </data_table.Table>
    if game.contest.counted() > 0 { <CountedHeats/> }
    <small>
      "In each heat, you score a point for every rival who ends with fewer tiles of the climb, and "
      "one more for winning. Most points leads, then most heats won, then most tiles written."
    </small>
  </section>
}

view CountedHeats() {
  fn watch(heat: Int) {
    game.play_heat(heat)
    Window.scroll_into_view("arena")
  }

  <div class="counted">
    "Watch heat"
    for heat in 1..=game.contest.counted() {
      <button
        class="small"
        aria-label="Watch heat {heat} again"
        aria-current={heat == game.contest.heat()}
        on.click={watch(heat)}
      >
        <Icon name={icons.play}/>"{heat}"
      </button>
    }
  </div>
}
