// The result of a derby that's over, heat by heat.
import fields
import extra/data_table
import widgets/dialog
import ./game
import ./rules/derby { heat_count }
import ./rules/drop { Player }
import ./words { heat_summary, name_of, verdict }

data HeatRow { heat: Int, amber: Text, teal: Text }
HeatRow is fields.Fields

pub view Result(on.close) {
  <dialog.Dialog aria-label="Result" class="result dark" on.close={on.close()}>
    <h2 class={game.derby.scorecard.leader()?.name else "nobody"}>
      {verdict(game.derby.scorecard)}
    </h2>
    <Heats/>
    <p class="advice">"Each drop scores its water times its cup. ★ was first to the sill."</p>
    <footer>
      <button class="ghost" on.click={on.close()}>"See the glass"</button>
      <button on.click={game.start(game.window_number)}>"Same window"</button>
      <button class="primary" autofocus on.click={game.start_afresh()}>"New window"</button>
    </footer>
  </dialog.Dialog>
}

view Heats() {
  live rows = List.filled_by(heat_count, index => row_for(index + 1))
  live columns = [
    data_table.column("heat", "Heat", sortable: false),
    data_table.column("amber", name_of(:amber), sortable: false, cell_class: "amber"),
    data_table.column("teal", name_of(:teal), sortable: false, cell_class: "teal"),
  ]
  live table = data_table.table(@rows, row => "{row.heat}", @columns)

  <data_table.Table table={@table} label="Heats" cards={false}/>
}

fn row_for(heat: Int) -> HeatRow {
  card = game.derby.scorecard
  HeatRow { heat, amber: heat_summary(card, :amber, heat), teal: heat_summary(card, :teal, heat) }
}
