// Says what's happening, and has the control for the size of the next flick.
import ./aiming
import ./game
import ./opponent { Opponent }
import ./rules/derby { heat_count, smallest_flick }
import ./rules/drop { Player }
import ./words { describe_preview, name_of, verdict }

live headline = match game.derby.phase {
  :aiming(player) if game.is_computers_turn => "{name_of(player)} is thinking…"
  :aiming(player) => "{name_of(player)} to flick"
  :racing => "They’re off!"
  :resting => "All still"
  :finished => verdict(game.derby.scorecard)
}

pub view Turn() {
  <section class="turn {game.turn?.name else "nobody"}">
    <header>
      <h2 role="status">{@headline}</h2>
      <span class="heat">"Heat {game.derby.heat} of {heat_count}"</span>
    </header>
    if game.turn is some(player) and not game.is_computers_turn { <SizePicker player={player}/> }
  </section>
}

pub view OpponentPicker() {
  <label class="opponent">
    <span>"Teal is played by"</span>
    <select value={game.opponent} on.change={game.choose_opponent(value)}>
      for choice in Opponent.all { <option value={choice.name}>{choice.label}</option> }
    </select>
  </label>
}

view SizePicker(player: Player) {
  <label class="size">
    <span>"Drop size " <b>{game.size}</b></span>
    <input
      type="range"
      aria-label="Drop size"
      min={smallest_flick}
      max={game.derby.largest_flick_for(player)}
      value={game.size}
      on.input={game.choose_size(value)}
    />
  </label>
  <p class="advice">
    if aiming.preview is some(preview) {
      {describe_preview(preview, player)}
    } else if aiming.mistake == some(:out_of_range) {
      "That was out of range. Flick above the dotted line."
    } else if aiming.mistake == some(:too_close) {
      "That’s too close to {name_of(player.rival())}’s new drop. Flick outside its circle."
    } else {
      "Pick a size, then click or tap the glass above the dotted line."
    }
  </p>
}
