import page { FakeStorage }
import tasks
import time
import ./rules/glass { spot }
import ./rules/link { read }

with Storage = FakeStorage()

const lineups: List<Lineup> = [
  Lineup.against(:drizzle), Lineup.against(:downpour), Lineup.against(:friend),
  Lineup.by_link(:amber), Lineup.by_link(:teal),
]

// A tab, which calls its keeper as game.stet does.
data Tab { derby: Derby, lineup: Lineup, keeper: Keeper }

fn Tab.showing(resumed: Resumed) -> Tab {
  Tab { derby: resumed.derby, lineup: resumed.lineup, keeper: resumed.keeper }
}

fn Tab.on(window: Int) -> Tab {
  if open(window) is :resumed(resumed) { return Tab.showing(resumed) }
  Tab { derby: Derby(window), lineup: Lineup.against(:drizzle), keeper: Keeper(window) }
}

// The length can be chosen until the first flick.
fn Tab.choose_length(edit self, length: Length) {
  if @derby.is_fresh() { @derby = Derby(@derby.window, length: length) }
}

// Each player has their own side of the glass. It's false if it's nobody's turn.
fn Tab.flick(edit self, size: Int) -> Bool {
  :aiming(player) = @derby.phase else return false
  expect @derby.flick(player, Flick { at: spot(200 + 300 * Int(player), 100), size }) is not none
  @keeper.keep_flick(@derby, @lineup)
  true
}

// Waits for the race to end, or else for the next heat.
fn Tab.wait(edit self) {
  @derby.move_on()
  while @derby.phase == :racing { _ = @derby.tick() }
  if @derby.phase == :finished {
    @keeper.finish(@derby, @lineup)
  } else {
    @keeper.keep_stage(@derby)
  }
}

fn flick_in(window: Int) {
  var tab = Tab.on(window)
  expect tab.flick(10)
}

fn reopen(window: Int) -> Resumed {
  :resumed(resumed) = open(window) else panic("a derby is kept")
  resumed
}

test "the ten windows that were flicked in last are kept, however long ago they began" {
  var tab = Tab.on(2)
  expect tab.flick(10) and tab.flick(10)
  for window in [1, 3, 4, 5, 6, 7, 8, 9, 10] { flick_in(window) }
  expect windows() == [10, 9, 8, 7, 6, 5, 4, 3, 1, 2]

  // Only a flick makes a window the latest.
  flick_in(1)
  tab.wait()
  tab.keeper.keep_lineup(tab.derby, Lineup.against(:friend))
  _ = open(2)
  expect windows() == [1, 10, 9, 8, 7, 6, 5, 4, 3, 2]
  flick_in(11)
  expect windows() == [11, 1, 10, 9, 8, 7, 6, 5, 4, 3]
  expect open(2) is :nothing and reopen(3).derby.is_under_way()
}

test "a link that's taken counts as the latest flick" {
  for window in [42, 1, 2, 3, 4, 5, 6, 7, 8, 9] { flick_in(window) }
  for window in [42, 10] {
    var keeper = Tab.on(window).keeper
    keeper.keep_link(
      read(window, none, "20000.10000.30") else panic("it's fair"),
      Lineup.by_link(:teal),
    )
  }

  expect windows() == [10, 42, 9, 8, 7, 6, 5, 4, 3, 2]
}

test "a key that isn't a window's is neither counted nor removed" {
  others = ["sound", "derby/", "derby/x", "derby/01"]
  for key in others { expect Storage.set(:local, key, "false") }
  for window in 1..=12 { flick_in(window) }
  expect windows().size == 10 and others.all(key => Storage.get(:local, key) == "false")
}

test "a new window is never one that has a derby kept" {
  flick_in(42)
  Random.below.answer_next(41)
  Random.below.answer_next(6)
  expect unused_window() == 7
}

fn redate(window: Int, flicked_at: Moment) {
  expect store(window, Kept { ..load(window) else panic("it was kept"), flicked_at })
}

test "a flick makes its derby the latest, even after the clock was set back" {
  flick_in(2)
  redate(2, Clock.now() + 24h)
  flick_in(1)
  expect windows() == [1, 2]
}

test "a derby that's dated at the end of time stops no other from being kept" {
  flick_in(1)
  redate(1, time.parse("9999-12-31T23:59:59.999Z") else panic("it's a time"))
  var tab = Tab.on(2)
  expect tab.flick(10) and tab.keeper.standing() is :up_to_date
  expect reopen(1).derby.is_under_way() and reopen(2).derby.is_under_way()
}

test "abandoning a derby spares a later one that has the same flicks" {
  var tab = Tab.on(42)
  expect tab.flick(10)
  var other = Tab.on(42)
  tab.keeper.forget()
  _ = tasks.sleep(1s)
  flick_in(42)
  other.keeper.forget()
  expect reopen(42).derby.is_under_way()
}

test "a tab is out of date once another has flicked, and orphaned once that derby is abandoned" {
  var tab = Tab.on(42)
  expect tab.keeper.standing() is :up_to_date and tab.flick(10)
  var other = Tab.on(42)
  expect tab.keeper.standing() is :up_to_date and other.flick(10)
  expect tab.keeper.standing() is :out_of_date(newer) and newer.derby.flicks == other.derby.flicks
  other.keeper.forget()
  expect tab.keeper.standing() is :orphaned
}

// Plays window 42 until its last race is over.
fn at_last_rest(lineup: Lineup, length: Length) -> Tab {
  var tab = Tab { ..Tab.on(42), lineup }
  tab.choose_length(length)
  for heat in 1..=length {
    expect tab.flick(10) and tab.flick(10)
    tab.wait()
    if heat < length { tab.wait() }
  }

  tab
}

test "only a derby by link is kept once it's finished, and then as one of the ten" {
  lineup = each(lineups)
  var tab = at_last_rest(lineup, each(2, 4, 6))
  tab.wait()
  for window in 1..=9 { flick_in(window) }
  found = open(42)
  match lineup.opponent {
    :by_link =>
      expect found is :resumed(kept) and kept.derby.phase == :finished and kept.lineup == lineup
    :drizzle | :downpour | :friend => expect found is :nothing
  }

  flick_in(10)
  expect open(42) is :nothing
}

test "a tab that finishes a derby neither undoes another's change of opponent nor forgets it" {
  (was, chosen) = (each(lineups), each(lineups))
  if was == chosen { return }
  var tab = at_last_rest(was, 2), other = Tab.on(42)
  other.keeper.keep_lineup(other.derby, chosen)
  tab.wait()
  expect reopen(42).derby.phase == :resting and reopen(42).lineup == chosen
}

test "a derby that one tab has finished by link stays so, whoever another then chooses for Teal" {
  var tab = at_last_rest(Lineup.by_link(:amber), each(2, 4, 6)), other = Tab.on(42)
  tab.wait()
  other.keeper.keep_lineup(other.derby, Lineup.against(:drizzle))
  expect reopen(42).derby.phase == :finished and reopen(42).lineup == Lineup.by_link(:amber)
}

test "a finished derby that isn't by link can't have been kept, and so counts as damaged" {
  _ = at_last_rest(Lineup.against(:friend), each(2, 4, 6))
  expect store(42, Kept { ..load(42) else panic("it was kept"), stage: :moved_on })
  expect open(42) is :damaged
}

// This is how a derby is written in players' browsers, so it has to go on being read.
const sample =
  `{"flicked_at":"2027-01-09T12:00:00.000Z","opponent":"friend","stage":"moved_on","flicks":[`
    + `{"at":{"x":20000,"y":10000},"size":30},{"at":{"x":50000,"y":10000},"size":35}]}`

test "a kept derby is brought back with its score" {
  expect Storage.set(:local, "derby/42", sample)
  found = reopen(42)
  expect found.derby.scorecard.score(:amber) == 106 and found.derby.heat == 2
  expect found.lineup == Lineup.against(:friend)
}

test "each lineup is read and written under the name that players' browsers have for it" {
  index = each(0..lineups.size)
  name = ["drizzle", "downpour", "friend", "by_link", "this_screen"][index]
  expect Storage.set(:local, "derby/42", sample.replace("friend", name))
  var tab = Tab.on(42)
  expect tab.lineup == lineups[index] and tab.flick(10)
  expect (Storage.get(:local, "derby/42") else "").contains(`"opponent":"` + name + `"`)
}

fn sample_of_length(length: Str) -> Text {
  sample.replace(`"stage"`, `"length":` + length + `,"stage"`)
}

test "a kept derby has the length that's written, or six if none is" {
  (kept, length) = each((sample, 6), (sample_of_length("2"), 2), (sample_of_length("4"), 4))
  expect Storage.set(:local, "derby/42", kept)
  expect reopen(42).derby.length == length and reopen(42).derby.heat == 2
}

test "a kept derby that goes on past its last heat counts as damaged" {
  _ = at_last_rest(Lineup.by_link(:amber), 4)
  expect store(42, Kept { ..load(42) else panic("it was kept"), length: 2 })
  expect open(42) is :damaged
}

test "a damaged derby is reported once, and costs no other window its own" {
  damaged = each(
    "",
    "[]",
    sample.first_bytes(100),
    sample.replace("friend", "cheat"),
    sample.replace("moved_on", "won"),
    sample.replace(`"size":35`, `"size":41`),
    sample.replace("50000", "21000"),
    sample.replace("50000", "-1"),
    sample.replace("10000", "9223372036854775807"),
    sample_of_length("0"),
    sample_of_length("3"),
    sample_of_length("8"),
  )

  flick_in(7)
  expect Storage.set(:local, "derby/42", damaged)
  expect open(42) is :damaged
  expect open(42) is :nothing
  expect windows() == [7] and reopen(7).derby.is_under_way()
}

test "whatever is kept, its window opens on just those flicks, or else is damaged" (kept: Kept) {
  expect store(42, kept)
  expect match open(42) {
    :resumed(found) => found.derby.flicks == kept.flicks and found.derby.length == kept.length
    :damaged => true
    :nothing => false
  }
}

type Which = Int where 0 <= it <= 2

type Act =
  | flick(is_large: Bool, is_refused: Bool)
  | wait
  | choose(Lineup)
  | choose_length(Length)
  | reload
  | show
  | abandon

type Acts = List<(Which, Act)> where it.size <= 30

// A whole copy of a derby, and the tabs that last flicked in it or changed its opponent, or have
// opened it since. Any other tab is out of date.
data Copied { derby: Derby, lineup: Lineup, holders: List<Int> }

fn progress(derby: Derby) -> (Int, Int, Bool) { (derby.heat, derby.flicks.size, derby.ticks > 0) }

test "of three tabs on one window, only those that are up to date change what's kept" (acts: Acts) {
  set_time_limit(120s)
  var tabs = List.filled_by(3, _ => Tab.on(42)), model: Copied? = none
  for (which, act) in acts {
    _ = tasks.sleep(1s)
    edit tab = tabs[which]
    is_holder = model is some(copied) and copied.holders.has(which)
    is_current = is_holder and model?.derby.flicks == tab.derby.flicks
    is_out_of_date = model is not none and not is_holder
    match act {
      :flick(is_large, _) if is_out_of_date => _ = tab.flick(if is_large { 20 } else { 10 })
      :flick(is_large, is_refused) => if tab.derby.phase is :aiming(_) {
        if is_refused { Storage.set.answer_next(false) }
        expect tab.flick(if is_large { 20 } else { 10 }) and tab.keeper.has_failed == is_refused
        if not is_refused {
          model = Copied { derby: tab.derby, lineup: tab.lineup, holders: [which] }
        }
      }
      :wait => {
        tab.wait()
        is_finished = tab.derby.phase == :finished
        is_by_link = tab.lineup.opponent == :by_link
        if is_holder and is_finished and not is_by_link { model = none }
        if is_current and edit model is some(copied) {
          if is_finished { (copied.derby, copied.lineup) = (tab.derby, tab.lineup) }
          if progress(tab.derby) > progress(copied.derby) { copied.derby = tab.derby }
        }
      }
      :choose(lineup) => {
        tab.lineup = lineup
        tab.keeper.keep_lineup(tab.derby, lineup)
        if is_current and edit model is some(copied) and copied.derby.phase != :finished {
          if copied.lineup != lineup { copied.holders = [which] }
          copied.lineup = lineup
        }
      }
      :choose_length(length) => tab.choose_length(length)
      :reload => {
        tab = Tab.on(42)
        if edit model is some(copied) { copied.holders.push(which) }
      }
      :show => {
        standing = tab.keeper.standing()
        expect (standing is :out_of_date(_)) == is_out_of_date
        if standing is :out_of_date(newer) and edit model is some(copied) {
          tab = Tab.showing(newer)
          expect tab.derby.flicks == copied.derby.flicks and tab.lineup == copied.lineup
          copied.holders.push(which)
        }
      }
      :abandon => {
        tab.keeper.forget()
        (tab.derby, tab.keeper) = (Derby(42), Keeper(42))
        if is_holder { model = none }
      }
    }

    if model is some(expected) {
      found = reopen(42)
      expect found.lineup == expected.lineup and found.derby.flicks == expected.derby.flicks
      expect found.derby.phase == expected.derby.phase and found.derby.pane == expected.derby.pane
      expect found.derby.length == expected.derby.length
    } else {
      expect open(42) is :nothing
    }
  }
}
