// The derby that's on the screen, and each change that can be made to it.
import ./feed
import ./news { News }
import ./opening
import ./opponent { Lineup, Opponent }
import ./rules/derby { Derby, Flick, Length, full_length, smallest_flick }
import ./rules/drop { Player }
import ./shelf { Keeper, Resumed }

const usual_size = 30

// A derby, with all that this screen holds about it. The next derby replaces all of it, so nothing
// is left over from the one before.
pub data Game {
  derby: Derby,
  lineup: Lineup,
  keeper: Keeper,

  // The flicks of the link that brought it, if one did. Any that it lacks have still to land.
  linked_flicks: List<Flick> = [],
  wanted_sizes: [Int; 2] = [usual_size; 2],

  // What has been chosen for the next derby since this one ended.
  next_opponent: Opponent? = none,
  next_length: Length? = none,
}

pub fn Game.fresh(window: Int, length: Length, opponent: Opponent) -> Game {
  Game {
    derby: Derby(window, length: length),
    lineup: Lineup.against(opponent),
    keeper: Keeper(window),
  }
}

pub fn Game.resuming(resumed: Resumed) -> Game {
  Game { derby: resumed.derby, lineup: resumed.lineup, keeper: resumed.keeper }
}

// Its derby has no live value, which would be compared whole at every frame of a race.
pub var current = match opening.found {
  :resumed(resumed) => Game.resuming(resumed)
  :nothing | :damaged => Game.fresh(opening.window_number, full_length, :drizzle)
}

pub live lineup = @current.lineup
pub live window_number = @current.derby.window

// What the two choices show, and so what a new derby would have.
pub live chosen_opponent = @current.next_opponent else @lineup.opponent
pub live chosen_length = @current.next_length else @current.derby.length

// Whose flick it is.
pub live turn: Player? = if @current.derby.phase is :aiming(player) { player } else { none }

// How large the next flick will be.
pub live size = if @turn is some(player) {
  min(@current.wanted_sizes[Int(player)], @current.derby.largest_flick_for(player))
} else {
  usual_size
}

// This is the one way to put another derby on the screen.
pub fn show(take next: Game) {
  @current = next
  feed.clear()
}

pub fn set_opponent(choice: Opponent) {
  if @current.derby.phase == :finished {
    @current.next_opponent = choice
  } else {
    @current.lineup = Lineup.against(choice)
    @current.keeper.keep_lineup(@current.derby, @lineup)
  }
}

// Before the first flick, this changes nothing else, not even the size that's been picked.
pub fn choose_length(choice: Length) {
  if @current.derby.is_fresh() {
    show(Game { ..@current, derby: Derby(@window_number, length: choice) })
  } else if @current.derby.phase == :finished {
    @current.next_length = choice
  }
}

pub fn choose_size(units: Int) {
  player = @turn else return
  @current.wanted_sizes[Int(player)] =
    units.clamp(smallest_flick, @current.derby.largest_flick_for(player))
}

// It's false if the rules refuse the flick.
pub fn land(flick: Flick) -> Bool {
  player = @turn else return false
  landing = @current.derby.flick(player, flick) else return false
  announce(:flicked(player, flick.size, landing.drop))
  for merger in landing.mergers { announce(news.of_merger(merger)) }
  true
}

pub fn tick() {
  was_undecided = first_home().is_empty()
  report = @current.derby.tick()
  for merger in report.mergers { announce(news.of_merger(merger)) }
  for drop in report.arrivals {
    announce(:arrived(drop, @current.derby.sill.worth_at(drop.at.x)))
  }

  if was_undecided {
    for player in first_home() { announce(:won_race(player)) }
  }
}

fn first_home() -> List<Player> {
  Player.all.filter(player => @current.derby.scorecard.was_first(player, @current.derby.heat))
}

fn announce(event: News) { feed.publish(event, @current.derby.is_last_heat()) }

pub fn keep_flick() { @current.keeper.keep_flick(@current.derby, @lineup) }

pub fn keep_stage() { @current.keeper.keep_stage(@current.derby) }

// Goes on from a heat that's over, to the next one or to the end.
pub fn move_on() {
  @current.derby.move_on()
  if @current.derby.phase == :finished {
    @current.keeper.finish(@current.derby, @lineup)
  } else {
    keep_stage()
  }
}
