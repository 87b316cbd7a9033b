// The result of a derby that's over, heat by heat.
import fields
import extra/data_table
import widgets/dialog
import ./game
import ./incoming
import ./link_view { LinkToSend, link_to }
import ./rules/drop { Player }
import ./starting
import ./words { heat_summary, name_of, verdict }

// The heat is text, since the table would push a number to the right, against Amber's sums.
data HeatRow { heat: Text, amber: Text, teal: Text }
HeatRow is fields.Fields

// The result opens by itself, and can be put aside and opened again.
pub view Finish() {
  var is_open = true

  <div class="row">
    <button on.click={@is_open = true}>"See the result"</button>
    <button class="primary" on.click={starting.again_from_result(:new_window)}>"Play again"</button>
  </div>
  if @is_open and incoming.is_settled { <Result on.close={@is_open = false}/> }
}

fn copy_window_link() {
  link = link_to("?window={game.window_number}")
  link_view.copy_link(link, "Link copied. It opens the same beads, rain and cups.")
}

view Result(on.close) {
  <dialog.Dialog aria-label="Result" class="result dark" on.close={on.close()}>
    <h2 tabindex="-1" autofocus class={game.current.derby.scorecard.leader()?.name else "nobody"}>
      {verdict(game.current.derby.scorecard)}
    </h2>
    if game.lineup.is_by_link() {
      <LinkToSend>"Send this last link, so that your friend can see the finish."</LinkToSend>
    }
    <Heats/>
    <p class="advice">
      "★ was first to the sill. "
      <button class="link" on.click={copy_window_link()}>"Copy a link to this window"</button>
    </p>
    <footer>
      <button class="ghost" on.click={on.close()}>"Close"</button>
      <button on.click={starting.again_from_result(:same_window)}>"Same window"</button>
      <button class="primary" on.click={starting.again_from_result(:new_window)}>
        "New window"
      </button>
    </footer>
  </dialog.Dialog>
}

view Heats() {
  live rows = List.filled_by(game.current.derby.length, index => row_for(index + 1))
  live columns = [
    data_table.column("heat", "Heat", sortable: false),
    data_table.column("amber", name_of(:amber), sortable: false, cell_class: "amber"),
    data_table.column("teal", name_of(:teal), sortable: false, cell_class: "teal"),
  ]
  live table = data_table.table(@rows, row => row.heat, @columns)

  <data_table.Table table={@table} label="Heats" cards={false}/>
}

fn row_for(heat: Int) -> HeatRow {
  card = game.current.derby.scorecard
  HeatRow {
    heat: "{heat}",
    amber: heat_summary(card, :amber, heat),
    teal: heat_summary(card, :teal, heat),
  }
}
