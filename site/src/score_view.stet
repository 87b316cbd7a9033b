// The players' scores, and the account of where all the water is.
import ./game
import ./rules/drop { Player }
import ./words { name_of }

pub view Scores() {
  <div class="scores">
    for player in Player.all {
      <section
        class="player {player.name}"
        class.active={game.turn == player}
        aria-label={name_of(player)}
      >
        <h2>{name_of(player)}</h2>
        <p class="points">{game.current.derby.scorecard.score(player).with_commas()}</p>
        <p class="dropper">"{game.current.derby.dropper(player)} in the dropper"</p>
      </section>
    }
  </div>
}

// Each part is counted afresh, so anyone can add them up and see that no water is lost.
pub view Ledger() {
  live in_drops = game.current.derby.pane.drops.sum(drop => drop.water)
  live in_trails = game.current.derby.pane.trails.water()
  live on_sill = game.current.derby.pane.drained

  <section class="ledger" aria-label="Where the water is">
    <p>"All " <b>{game.current.derby.pane.landed.with_commas()}</b> " units that have landed"</p>
    <div class="bar" aria-hidden="true">
      <span class="in-drops" style.flex-grow={@in_drops}></span>
      <span class="in-trails" style.flex-grow={@in_trails}></span>
      <span class="on-sill" style.flex-grow={@on_sill}></span>
    </div>
    <ul>
      <li class="in-drops"><b>{@in_drops.with_commas()}</b> " in drops"</li>
      <li class="in-trails"><b>{@in_trails.with_commas()}</b> " in trails"</li>
      <li class="on-sill"><b>{@on_sill.with_commas()}</b> " on the sill"</li>
    </ul>
  </section>
}
