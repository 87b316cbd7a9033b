// What the page says about the derby.
import ./rules/drop { Player }
import ./rules/forecast { Preview }
import ./rules/scoring { Scorecard }

pub table name_of(player: Player) -> Str {
  :amber => "Amber"
  :teal  => "Teal"
}

pub fn verdict(card: Scorecard) -> Text {
  winner = card.leader() else return "A tie, at {card.score(:amber).with_commas()} each"
  (won, lost) = (card.score(winner), card.score(winner.rival()))
  "{name_of(winner)} wins, {won.with_commas()} to {lost.with_commas()}"
}

// What one player brought home in one heat, such as "62 × 2 + 40 × 1 = 164 ★".
pub fn heat_summary(card: Scorecard, player: Player, heat: Int) -> Text {
  deliveries = card.in_heat(player, heat)
  if deliveries.is_empty() {
    return if card.was_taken(player, heat) { "Taken" } else { "Nothing home" }
  }

  star = if card.was_first(player, heat) { " ★" } else { "" }
  sums = deliveries.filter(one => one.worth > 0).map(one => "{one.water} × {one.worth}")
  if sums.is_empty() { return "Missed{star}" }
  "{sums.join(" + ")} = {card.heat_score(player, heat)}{star}"
}

pub fn describe_preview(preview: Preview, player: Player) -> Text {
  lands = "{landing_of(preview, player)} {preview.drop.water}"
  if preview.shortfall == 0 { return "{lands}, heavy enough to run." }
  if preview.path.size > 1 {
    return "{lands}, and clings until it gains {preview.shortfall} more."
  }

  "{lands}, and needs {preview.shortfall} more. It may not run in this heat."
}

fn landing_of(preview: Preview, player: Player) -> Text {
  if not preview.meets_rival { return "Lands as" }
  rival = name_of(player.rival())
  match preview.drop.owner {
    none => "Ties with {rival}’s drop and turns clear at"
    some(owner) if owner == player => "Takes {rival}’s drop to make"
    some(_) => "Is lost to {rival}’s drop, which grows to"
  }
}
