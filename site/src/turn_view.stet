// Says what's happening, and has the control for the size of the next flick.
import ./aiming
import ./feed
import ./game
import ./link_view { LinkToSend }
import ./opponent { Opponent }
import ./result_view { Finish }
import ./rules/derby { lengths, smallest_flick }
import ./rules/drop { Player }
import ./rules/motion { dry_grip, wet_grip }
import ./tabs
import ./turns
import ./words { describe_preview, heat_summary, name_of, verdict }

live headline = match game.current.derby.phase {
  :aiming(player) if turns.is_computers_turn => "{name_of(player)} is thinking…"
  :aiming(player) if turns.is_waiting => "Waiting for {name_of(player)}"
  :aiming(player) => "{name_of(player)} to flick"
  :racing => "They’re off!"
  :resting => "All still"
  :finished => verdict(game.current.derby.scorecard)
}

pub view Turn() {
  <section class="turn {game.turn?.name else "nobody"}">
    <header>
      <h2 role="status">{@headline}</h2>
      if game.current.derby.phase != :finished {
        <span class="heat">"Heat {game.current.derby.heat} of {game.current.derby.length}"</span>
      }
    </header>
    if turns.is_waiting {
      <LinkToSend>"Send your friend this link, and open the one that they send back."</LinkToSend>
    } else if game.turn is some(player) and not turns.is_computers_turn {
      <SizePicker player={player}/>
    } else if game.current.derby.phase == :resting {
      <HeatSummary/>
    } else if game.current.derby.phase == :finished {
      <Finish key={tabs.era}/>
    } else {
      <p class="advice">
        "A drop runs once it’s over {dry_grip} units, or over {wet_grip} on a wet trail. "
        "While the shower lasts, mist feeds any colored drop that clings."
      </p>
    }
  </section>
}

view HeatSummary() {
  for player in Player.all {
    <p class="summary {player.name}">
      <b>{name_of(player)}</b>
      " {heat_summary(game.current.derby.scorecard, player, game.current.derby.heat)}"
    </p>
  }
}

pub view Commentary() {
  <div class="commentary" role="log" aria-label="Commentary">
    for line in feed.lines {
      <p class={line.remark.about?.name else "nobody"}>{line.remark.text}</p>
    }
    if feed.lines.is_empty() {
      <p class="advice">
        "Your drop swallows the beads that it touches, and follows wet trails. "
        "Bring it down over a cup, and it scores its water times the cup’s number."
      </p>
    }
  </div>
}

pub view OpponentPicker() {
  if game.lineup.own_color == :teal {
    <p class="opponent teal">"You are Teal"</p>
  } else {
    <label class="opponent">
      <span>"Teal is played by"</span>
      <select value={game.chosen_opponent} on.change={turns.choose_opponent(value)}>
        for choice in Opponent.all { <option value={choice.name}>{choice.label}</option> }
      </select>
    </label>
  }
}

pub view LengthPicker() {
  <label>
    <span>"Heats"</span>
    <select
      value={game.chosen_length}
      disabled={game.current.derby.is_under_way()}
      on.change={game.choose_length(value)}
    >
      for length in lengths { <option value="{length}">"{length}"</option> }
    </select>
  </label>
}

view SizePicker(player: Player) {
  <label class="size">
    <span>"Drop size " <b>{game.size}</b></span>
    <input
      type="range"
      aria-label="Drop size"
      min={smallest_flick}
      max={game.current.derby.largest_flick_for(player)}
      value={game.size}
      on.input={game.choose_size(value)}
    />
  </label>
  <p class="advice">
    if aiming.preview is some(preview) {
      {describe_preview(preview, player)}
    } else if aiming.mistake == some(:out_of_range) {
      "That was out of range. Flick above the dotted line."
    } else if aiming.mistake == some(:too_close) {
      "That’s too close to {name_of(player.rival())}’s new drop. Flick outside its circle."
    } else {
      "Pick a size, then click or tap the glass above the dotted line."
    }
  </p>
}
