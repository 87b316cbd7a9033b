// Looks ahead by racing on a copy of the window. The copy gets the mist but not the rain, which
// nobody can foresee, so a forecast is a good guess and no more.
import ./derby { Flick }
import ./drop { Drop, Player, are_rivals }
import ./glass { Spot, pixel }
import ./motion { shortfall }
import ./pane { Pane, Report }
import ./weather

// A player is shown only this much of the way down, which leaves the rest to their judgment.
pub const preview_length = 150 * pixel

pub type DryRun { pub readonly pane: Pane, ticks: Int }

pub fn DryRun.new(take pane: Pane) -> DryRun { DryRun { pane, ticks: 0 } }

pub fn DryRun.is_over(self) -> Bool { @ticks >= weather.shower_ticks and @pane.is_still() }

pub fn DryRun.tick(edit self) -> Report {
  mergers = weather.mist(edit @pane, @ticks)
  report = @pane.tick()
  @ticks += 1
  Report { mergers: mergers + report.mergers, arrivals: report.arrivals }
}

// What a flick would do. `drop` is what it would be once it had joined all that it lands on, and
// `shortfall` is how much more that would need to run.
pub data Preview { drop: Drop, meets_rival: Bool, shortfall: Int, path: List<Spot> }

pub fn preview(pane: Pane, player: Player, flick: Flick) -> Preview {
  var trial = copy pane
  landing = trial.land(flick.at, flick.size, player)
  Preview {
    drop: landing.drop,
    meets_rival: landing.mergers.any(merger => are_rivals(merger.newcomer, merger.resident)),
    shortfall: shortfall(landing.drop, trial.trails),
    path: start_of_path(DryRun(trial), landing.drop),
  }
}

// Where a drop lands, and then each place that it runs to, for as long as it keeps its color.
fn start_of_path(take run: DryRun, start: Drop) -> List<Spot> {
  var id = start.id, path: List<Spot> = [start.at]
  while not run.is_over() {
    for merger in run.tick().mergers {
      if id == merger.newcomer.id or id == merger.resident.id { id = merger.merged.id }
    }

    drop = run.pane.drop_with_id(id) else break
    if drop.owner != start.owner or drop.at.y > start.at.y + preview_length { break }
    if drop.speed > 0 { path.push(drop.at) }
  }

  path
}
