// Keeps derbies in the browser: those that are unfinished, and those by link. Each window has a key
// of its own, so damage to one costs no other, and tabs on different windows never write over each
// other.
import json { Json }
import ./opponent { Lineup }
import ./rules/derby { Derby, Flick, Length, full_length }
import ./rules/link { Link }
import ./rules/replay { Stage, replay, stage_of }

const key_prefix = "derby/"
const most_kept = 10

// `flicked_at` puts the derbies in order, and tells apart two tabs' that have the same flicks.
data Kept {
  flicked_at: Moment,
  opponent: LineupName,
  flicks: List<Flick>,
  stage: Stage,

  // A derby that was kept before there was a choice has no length written.
  length: Length = full_length,
}

Kept is Json { is_saved = true }

fn Kept.is_finished(self) -> Bool { @flicks.size == 2 * @length and @stage == :moved_on }

// A lineup as it's written in players' browsers, so these names have to stay.
type LineupName = drizzle | downpour | friend | by_link | this_screen

table lineup_named(name: LineupName) -> Lineup {
  :drizzle     => Lineup.against(:drizzle)
  :downpour    => Lineup.against(:downpour)
  :friend      => Lineup.against(:friend)
  :by_link     => Lineup.by_link(:amber)
  :this_screen => Lineup.by_link(:teal)
}

fn name_for(lineup: Lineup) -> LineupName {
  claim lineup_named(result) == lineup

  match lineup.opponent {
    :drizzle => :drizzle
    :downpour => :downpour
    :friend => :friend
    :by_link => if lineup.own_color == :amber { :by_link } else { :this_screen }
  }
}

// One tab's hold on the derby that it's playing. While the tab is out of date, it changes nothing
// that's kept.
pub type Keeper {
  // This is what the tab found when it opened, or what it last kept.
  own: Kept? = none,

  // Whether leaving now would lose something.
  pub readonly has_failed: Bool = false,
}

pub fn Keeper.new() -> Keeper { Keeper {} }

// This is for a player who has agreed to lose whatever is kept for the window.
pub fn Keeper.replacing(window: Int) -> Keeper { Keeper { own: load(window) } }

// `lineup` is none for a fresh derby.
pub data Opened {
  derby: Derby,
  lineup: Lineup? = none,
  keeper: Keeper = Keeper(),
  was_damaged: Bool = false,
}

// Resumes a window's derby, or else starts it fresh. One that can't be brought back is forgotten.
pub fn open(window: Int) -> Opened {
  if resume(window) is some(opened) { return opened }
  was_damaged = Storage.get(:local, key_of(window)) is not none
  if was_damaged { remove(window) }
  Opened { derby: Derby(window), was_damaged }
}

fn resume(window: Int) -> Opened? {
  kept = try load(window)
  lineup = lineup_named(kept.opponent)
  if kept.is_finished() and not lineup.is_by_link() { return none }
  derby = try replay(window, kept.length, kept.flicks, kept.stage)
  Opened { derby, lineup, keeper: Keeper { own: kept } }
}

// The windows that have a derby kept, from the latest flicked in to the earliest. Any that can't be
// read come last.
pub fn windows() -> List<Int> {
  numbers = Storage.keys(:local).filter_map(window_of)
  numbers.sorted_by(window => last_flicked(window) else Moment.epoch()).reversed()
}

// Keeps the whole derby, as the latest.
pub fn Keeper.keep_flick(edit self, derby: Derby, lineup: Lineup) {
  @keep_latest(derby.window, derby.length, lineup, derby.flicks, stage_of(derby))
}

// Keeps all of a link as the latest, before any of it has been shown.
pub fn Keeper.keep_link(edit self, link: Link, lineup: Lineup) {
  @keep_latest(link.window, link.length, lineup, link.flicks, :flicked)
}

fn Keeper.keep_latest(
  edit self,
  window: Int,
  length: Length,
  lineup: Lineup,
  flicks: [Flick],
  stage: Stage,
) {
  if @find_newer(window) is not none { return }
  earlier = windows()

  // It has to come after the others, even if the clock has been set back.
  var flicked_at = Clock.now()
  if earlier.filter_map(last_flicked).max() is some(latest) {
    flicked_at = max(flicked_at, latest + 1ms)
  }

  kept = Kept { flicked_at, opponent: name_for(lineup), flicks, stage, length }
  @has_failed = not store(window, kept)
  if @has_failed { return }
  @own = kept
  for place, other in earlier.filter(other => other != window) {
    if place + 1 >= most_kept { remove(other) }
  }
}

// Notes that a race or a heat is over, which another tab may already have seen.
pub fn Keeper.keep_stage(edit self, derby: Derby) {
  kept = @find_current(derby) else return
  stage = stage_of(derby)
  if Int(stage) > Int(kept.stage) { @amend(derby.window, Kept { ..kept, stage }) }
}

// Only a derby by link outlasts its finish, since the friend has still to be sent the last link.
pub fn Keeper.finish(edit self, derby: Derby, lineup: Lineup) {
  if not lineup.is_by_link() { return @forget(derby.window) }
  kept = @find_current(derby) else return
  @amend(derby.window, Kept { ..kept, opponent: name_for(lineup), stage: stage_of(derby) })
}

// What's kept may be ahead of `derby`, while a link's race is being shown.
pub fn Keeper.keep_lineup(edit self, derby: Derby, lineup: Lineup) {
  kept = @find_own(derby.window) else return
  if kept.is_finished() or kept.flicks.size < derby.flicks.size { return }
  @amend(derby.window, Kept { ..kept, opponent: name_for(lineup) })
}

pub fn Keeper.forget(edit self, window: Int) {
  if @find_own(window) is not none { remove(window) }
  self = Keeper()
}

// Whether another page has flicked in the window, changed its opponent or ended its derby.
pub fn Keeper.is_overtaken(self, window: Int) -> Bool {
  if @own is none { load(window) is not none } else { @find_own(window) is none }
}

// The derby as a reload would find it, if this tab is out of date and there's one to go on with.
pub fn Keeper.find_newer(self, window: Int) -> Opened? {
  if @is_overtaken(window) { resume(window) } else { none }
}

// What's kept for a window, unless another tab has changed more of it than its stage.
fn Keeper.find_own(self, window: Int) -> Kept? {
  (own, kept) = (try @own, try load(window))
  if kept == (Kept { ..own, stage: kept.stage }) { kept } else { none }
}

// The same, but it's also none if the derby has a flick that couldn't be kept.
fn Keeper.find_current(self, derby: Derby) -> Kept? {
  kept = try @find_own(derby.window)
  if kept.flicks == derby.flicks { kept } else { none }
}

fn Keeper.amend(edit self, window: Int, kept: Kept) {
  if store(window, kept) { @own = kept } else { @has_failed = true }
}

fn key_of(window: Int) -> Text { "{key_prefix}{window}" }

fn window_of(key: Str) -> Int? {
  window = try key.strip_prefix(key_prefix)?.to_int()
  if key == key_of(window) { window } else { none }
}

fn last_flicked(window: Int) -> Moment? { load(window)?.flicked_at }

fn load(window: Int) -> Kept? {
  json.try_decode<Kept>(try Storage.get(:local, key_of(window)))
}

fn store(window: Int, kept: Kept) -> Bool { Storage.set(:local, key_of(window), json.encode(kept)) }

fn remove(window: Int) { _ = Storage.set(:local, key_of(window), none) }
