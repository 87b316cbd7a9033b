// Keeps derbies in the browser: those that are unfinished, and those by link. Each window has a key
// of its own, so damage to one costs no other, and tabs on different windows never write over each
// other.
import json { Json }
import ./opponent { Lineup }
import ./rules/derby { Derby, Flick, Length, full_length }
import ./rules/link { Link }
import ./rules/replay { Stage, replay, stage_of }

const key_prefix = "derby/"
const most_kept = 10

// `flicked_at` puts the derbies in order, and tells apart two tabs' that have the same flicks.
data Kept {
  flicked_at: Moment,
  opponent: LineupName,
  flicks: List<Flick>,
  stage: Stage,

  // A derby that was kept before there was a choice has no length written.
  length: Length = full_length,
}

Kept is Json { is_saved = true }

fn Kept.is_finished(self) -> Bool { @flicks.size == 2 * @length and @stage == :moved_on }

// A lineup as it's written in players' browsers, so these names have to stay.
type LineupName = drizzle | downpour | friend | by_link | this_screen

table lineup_named(name: LineupName) -> Lineup {
  :drizzle     => Lineup.against(:drizzle)
  :downpour    => Lineup.against(:downpour)
  :friend      => Lineup.against(:friend)
  :by_link     => Lineup.by_link(:amber)
  :this_screen => Lineup.by_link(:teal)
}

fn name_for(lineup: Lineup) -> LineupName {
  claim lineup_named(result) == lineup

  match lineup.opponent {
    :drizzle => :drizzle
    :downpour => :downpour
    :friend => :friend
    :by_link => if lineup.own_color == :amber { :by_link } else { :this_screen }
  }
}

// A kept derby that has been brought back.
pub data Resumed { derby: Derby, lineup: Lineup, keeper: Keeper }

pub type Found = resumed(Resumed) | nothing | damaged

// Brings back a window's derby. One that can't be brought back is forgotten.
pub fn open(window: Int) -> Found {
  if resume(window) is some(resumed) { return :resumed(resumed) }
  if Storage.get(:local, key_of(window)) is none { return :nothing }
  remove(window)
  :damaged
}

fn resume(window: Int) -> Resumed? {
  kept = try load(window)
  lineup = lineup_named(kept.opponent)
  if kept.is_finished() and not lineup.is_by_link() { return none }
  derby = try replay(window, kept.length, kept.flicks, kept.stage)
  Resumed { derby, lineup, keeper: Keeper { window, own: kept } }
}

// The windows that have a derby kept, from the latest flicked in to the earliest. Any that can't be
// read come last.
pub fn windows() -> List<Int> {
  numbers = Storage.keys(:local).filter_map(window_of)
  numbers.sorted_by(window => last_flicked(window) else Moment.epoch()).reversed()
}

// A random window that has no derby kept, which the first flick there would replace.
pub fn unused_window() -> Int {
  loop {
    number = 1 + Random.below(999_999)
    if not windows().has(number) { return number }
  }
}

// One tab's hold on what's kept for a window. While the tab is out of date, it changes none of it.
pub type Keeper {
  window: Int,

  // This is what the tab found kept, or what it last kept itself.
  own: Kept? = none,

  // Whether leaving now would lose something.
  pub readonly has_failed: Bool = false,
}

// This is for a fresh derby, so anything that's kept for the window puts it out of date.
pub fn Keeper.new(window: Int) -> Keeper { Keeper { window } }

// This is for a player who has agreed to lose whatever is kept for the window.
pub fn Keeper.replacing(window: Int) -> Keeper { Keeper { window, own: load(window) } }

// How a tab stands to what's kept for its window.
pub type Standing =
  | up_to_date
  // Another page has kept a flick, a link or a change of opponent, and this is the derby now.
  | out_of_date(Resumed)
  // What's kept has changed, and nothing can be brought back, as when another page has ended it.
  | orphaned

pub fn Keeper.standing(self) -> Standing {
  is_unchanged = if @own is none { load(@window) is none } else { @own_if_kept() is not none }
  if is_unchanged { return :up_to_date }
  if resume(@window) is some(newer) { :out_of_date(newer) } else { :orphaned }
}

// The tab's own derby as it's kept now. Another page may have watched it on to a later stage, but
// if one has changed any more than that, it's no longer the tab's own.
fn Keeper.own_if_kept(self) -> Kept? {
  (own, kept) = (try @own, try load(@window))
  if kept == (Kept { ..own, stage: kept.stage }) { kept } else { none }
}

// Keeps the whole derby, as the latest.
pub fn Keeper.keep_flick(edit self, derby: Derby, lineup: Lineup) {
  @keep_unless_out_of_date(Kept {
    flicked_at: Clock.now(),
    opponent: name_for(lineup),
    flicks: derby.flicks,
    stage: stage_of(derby),
    length: derby.length,
  })
}

// Keeps all of a link as the latest, before any of it has been shown.
pub fn Keeper.keep_link(edit self, link: Link, lineup: Lineup) {
  @keep_unless_out_of_date(Kept {
    flicked_at: Clock.now(),
    opponent: name_for(lineup),
    flicks: link.flicks,
    stage: :flicked,
    length: link.length,
  })
}

// The page has just seen that it's up to date, but another tab can get in first even so. That isn't
// a failure, since this one will catch up. Otherwise the derby is kept, and may push the oldest
// out.
fn Keeper.keep_unless_out_of_date(edit self, take kept: Kept) {
  if @standing() is :out_of_date(_) { return }
  earlier = windows()

  // It has to come after the others, even if the clock has been set back.
  if earlier.filter_map(last_flicked).max() is some(latest) {
    kept.flicked_at = max(kept.flicked_at, latest + 1ms)
  }

  @has_failed = not store(@window, kept)
  if @has_failed { return }
  @own = kept
  for place, other in earlier.filter(other => other != @window) {
    if place + 1 >= most_kept { remove(other) }
  }
}

// Notes that a race or a heat is over, which another tab may already have seen. A stage counts from
// the latest flick, so it isn't noted if one couldn't be kept, or a link's have still to land.
pub fn Keeper.keep_stage(edit self, derby: Derby) {
  kept = @own_if_kept() else return
  stage = stage_of(derby)
  if kept.flicks == derby.flicks and Int(stage) > Int(kept.stage) { @amend(Kept { ..kept, stage }) }
}

// Only a derby by link outlasts its finish, since the friend has still to be sent the last link.
pub fn Keeper.finish(edit self, derby: Derby, lineup: Lineup) {
  if not lineup.is_by_link() {
    @forget()
    self = Keeper(@window)
  } else if @own_if_kept() is some(kept) and kept.flicks == derby.flicks {
    @amend(Kept { ..kept, opponent: name_for(lineup), stage: stage_of(derby) })
  }
}

// What's kept may be ahead of `derby`, while a link's race is being shown.
pub fn Keeper.keep_lineup(edit self, derby: Derby, lineup: Lineup) {
  kept = @own_if_kept() else return
  if kept.is_finished() or kept.flicks.size < derby.flicks.size { return }
  @amend(Kept { ..kept, opponent: name_for(lineup) })
}

// Forgets the tab's own derby, and spares any other that's kept for the window.
pub fn Keeper.forget(self) {
  if @own_if_kept() is not none { remove(@window) }
}

fn Keeper.amend(edit self, kept: Kept) {
  if store(@window, kept) { @own = kept } else { @has_failed = true }
}

fn key_of(window: Int) -> Text { "{key_prefix}{window}" }

fn window_of(key: Str) -> Int? {
  window = try key.strip_prefix(key_prefix)?.to_int()
  if key == key_of(window) { window } else { none }
}

fn last_flicked(window: Int) -> Moment? { load(window)?.flicked_at }

fn load(window: Int) -> Kept? {
  json.try_decode<Kept>(try Storage.get(:local, key_of(window)))
}

fn store(window: Int, kept: Kept) -> Bool { Storage.set(:local, key_of(window), json.encode(kept)) }

fn remove(window: Int) { _ = Storage.set(:local, key_of(window), none) }
