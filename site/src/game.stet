// The derby that's being played.
import browser
import router
import widgets/dialog
import widgets/toasts
import ./feed
import ./news { News }
import ./opening
import ./opponent { Lineup, Opponent }
import ./rules/derby { Derby, Flick, Length, smallest_flick }
import ./rules/drop { Player }
import ./rules/glass { Spot }
import ./rules/link { Link }
import ./shelf { Keeper, Resumed }

// A turn takes no input at first, so that a double click can't flick for both players.
const handover_time = 400ms

const usual_size = 30

var resumed: Resumed? = if opening.found is :resumed(kept) { kept } else { none }

pub var derby = @resumed?.derby else Derby(opening.window_number)
pub var lineup = @resumed?.lineup else Lineup.against(:drizzle)
var keeper = @resumed?.keeper else Keeper(opening.window_number)

// Who the next derby will be against, which can still be chosen once this one is over.
pub var chosen_opponent = @lineup.opponent

// How many heats it will have. Until this derby is over, that's just as many as this one has.
pub var chosen_length = @derby.length

// The flicks that a link has brought and that have still to land. They're already kept.
var to_land = List<Flick>()

// How often this tab has been found out of date. Whatever was begun on the old derby ends then.
pub var catch_ups = 0

pub live window_number = @derby.window

var wanted_sizes = [usual_size; 2]

// Whose flick it is.
pub live turn: Player? = if @derby.phase is :aiming(player) { player } else { none }

pub live is_computers_turn = @turn == some(Player.teal) and @lineup.opponent.is_computer()

// Whether the next flick has to come by link.
pub live is_waiting = @turn is some(player) and @lineup.color_by_link() == player.rival()

pub live can_aim =
  @turn is not none and not @is_computers_turn and not @is_waiting and not hand_over.running

// Whether there's anything to lose by starting on another window.
live has_stake = if @lineup.is_by_link() { @keeper.has_failed } else { @derby.is_under_way() }

// How large the next flick will be.
pub live size = if @turn is some(player) {
  min(@wanted_sizes[Int(player)], @derby.largest_flick_for(player))
} else {
  usual_size
}

// Asks first, if starting on another window would lose this derby.
pub fn may_leave() -> Bool {
  if not @has_stake { return true }
  await agrees(() => {
    await dialog.confirm("Abandon this derby?", accept: "Abandon", decline: "Play on")
  })
}

// A question about the derby that's shown is withdrawn, as a no, if another takes its place.
pub fn agrees(ask: fn() -> Bool) -> Bool {
  asked_at = @catch_ups
  await race(
    () => await ask(),
    () => {
      await until @catch_ups != asked_at
      false
    },
  )
}

pub fn start(number: Int) {
  if number == @window_number or not @lineup.is_by_link() { @keeper.forget() }
  show(Derby(number, length: @chosen_length), Lineup.against(@chosen_opponent), Keeper(number))
  _ = catch_up()
  hand_over()
}

// If this tab is out of date, it goes on to the derby that's kept, and the answer is true.
pub fn catch_up() -> Bool {
  :out_of_date(newer) = @keeper.standing() else return false
  show(newer.derby, newer.lineup, newer.keeper)
  @catch_ups += 1
  report_catch_up()
  true
}

// The computer's turn can come while the tab is hidden, and a notice would be gone before it's
// seen.
action report_catch_up() {
  skip if running

  while not Window.is_visible() { await document.next_visibilitychange() }
  toasts.show("The derby went on in another tab.", duration: 15s)
}

fn show(derby: Derby, lineup: Lineup, keeper: Keeper) {
  @keeper = keeper
  @derby = derby
  @lineup = lineup
  @chosen_opponent = @lineup.opponent
  @chosen_length = @derby.length
  @to_land.clear()
  @wanted_sizes = [usual_size; 2]
  feed.clear()
}

// Goes on from the derby that's kept, if any, to a link that follows from it.
pub fn take_link(link: Link, own_color: Player) {
  @lineup = Lineup.by_link(own_color)
  @chosen_opponent = @lineup.opponent
  @chosen_length = link.length
  @keeper.keep_link(link, @lineup)
  @derby = link.first_view(@derby.races_run())
  @to_land = link.flicks[@derby.flicks.size..]
  land_linked_flicks()
}

// Takes a link as if nothing were kept.
pub fn replace_with(link: Link) {
  @keeper = Keeper.replacing(link.window)
  @derby = Derby(link.window)
  take_link(link, link.newcomers_color())
}

// They land as soon as there's a turn to take, so nobody else can take it.
fn land_linked_flicks() {
  while @turn is not none and not @to_land.is_empty() {
    if not land(@to_land.remove(0)) { panic("the rules accepted it when the link was read") }
  }
}

// This can be changed in the middle of a derby, so that a friend can take over.
pub fn choose_opponent(choice: Opponent) {
  _ = catch_up()

  // Teal has no choice, and the tab may just have caught up with a derby in which it's Teal.
  if @lineup.own_color == :teal { return }
  @chosen_opponent = choice
  if @derby.phase == :finished { return }
  @lineup = Lineup.against(choice)
  @keeper.keep_lineup(@derby, @lineup)
}

pub fn choose_length(choice: Length) {
  if @derby.is_under_way() { return }
  @chosen_length = choice
  if @derby.is_fresh() { @derby = Derby(@window_number, length: choice) }
}

pub fn choose_size(units: Int) {
  player = @turn else return
  @wanted_sizes[Int(player)] = units.clamp(smallest_flick, @derby.largest_flick_for(player))
}

pub fn flick_at(at: Spot) {
  if @can_aim { play(Flick { at, size: @size }) }
}

// A flick that was aimed at a glass that's out of date isn't made.
pub fn play(flick: Flick) {
  if catch_up() { return hand_over() }
  if not land(flick) { return }
  @keeper.keep_flick(@derby, @lineup)
  hand_over()
}

// It's false if the rules refuse the flick.
fn land(flick: Flick) -> Bool {
  player = @turn else return false
  landing = @derby.flick(player, flick) else return false
  announce(:flicked(player, flick.size, landing.drop))
  for merger in landing.mergers { announce(news.of_merger(merger)) }
  true
}

pub fn tick() {
  was_undecided = first_home().is_empty()
  report = @derby.tick()
  for merger in report.mergers { announce(news.of_merger(merger)) }
  for drop in report.arrivals { announce(:arrived(drop, @derby.sill.worth_at(drop.at.x))) }
  if was_undecided {
    for player in first_home() { announce(:won_race(player)) }
  }
}

fn first_home() -> List<Player> {
  Player.all.filter(player => @derby.scorecard.was_first(player, @derby.heat))
}

fn announce(event: News) { feed.publish(event, @derby.is_last_heat()) }

pub fn keep_stage() { @keeper.keep_stage(@derby) }

// Goes on from a heat that's over, to the next one or to the end.
pub fn move_on() {
  @derby.move_on()
  if @derby.phase == :finished { @keeper.finish(@derby, @lineup) } else { keep_stage() }
  land_linked_flicks()
}

action hand_over() {
  restart if running

  await sleep(handover_time)
}

task catch_up_when_shown {
  document.on_visibilitychange(_ => if Window.is_visible() { _ = catch_up() })

  // Back can bring the page out of the browser's cache, after its derby has gone on or ended.
  window.on_pageshow(event => {
    if not event.persisted or catch_up() { return }
    if @keeper.standing() is :orphaned { window.location.reload() }
  })
}

task guard_derby {
  run while @has_stake and @keeper.has_failed

  await router.ask_before_leaving("Abandon this derby?")
}
