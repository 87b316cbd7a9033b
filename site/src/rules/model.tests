// Compares a pane with a plain model of README.md's rules. The model keeps its drops in order of
// age, so it also shows that the order of the pane's own list decides nothing. README.md doesn't
// say just how a drop steers or where it sheds, so the model leaves that to the real code.
import random
import ./drop { Drop, Player, merge }
import ./glass { Spot, spot }
import ./motion { grip, shed, slide }
import ./pane { Pane }
import ./trails { Trails }
import ./weather { mist }

type Model { drops: List<Drop> = [], trails: Trails, next_id: Int = 0 }

fn gap(a: Drop, b: Drop) -> Int { (a.at.x - b.at.x).pow(2) + (a.at.y - b.at.y).pow(2) }

fn meets(a: Drop, b: Drop) -> Bool { gap(a, b) <= (a.radius() + b.radius()).pow(2) }

fn owner_of(a: Drop, b: Drop) -> Player? {
  if a.owner is none or a.owner == b.owner { return b.owner }
  if b.owner is none or a.water > b.water { return a.owner }
  if b.water > a.water { b.owner } else { none }
}

fn joined(comer: Drop, met: Drop) -> Drop {
  keeper = if comer.water > met.water { comer } else { met }
  steering = merge(comer, met)
  Drop {
    id: keeper.id,
    at: keeper.at,
    water: comer.water + met.water,
    owner: owner_of(comer, met),
    speed: steering.speed,
    lean: steering.lean,
  }
}

fn Model.set_down(edit self, drop: Drop) {
  touching = @drops.filter(other => meets(drop, other))
  if touching.sorted_by(other => gap(drop, other)).first() is some(met) {
    @drops.retain(other => other != met)
    @set_down(joined(drop, met))
  } else {
    @drops.push(drop)
    @drops.sort_by(other => other.id)
  }
}

fn Model.land(edit self, at: Spot, water: Int, owner: Player?) {
  @set_down(Drop { id: @next_id, at, water, owner })
  @next_id += 1
}

fn Model.clings(self, drop: Drop) -> Bool { drop.water <= grip(drop.at, @trails) }

fn Model.mist(edit self) {
  due = @drops.filter(drop => drop.owner is not none and @clings(drop))
  @drops.retain(drop => not due.has(drop))
  for drop in due {
    @set_down(joined(Drop { id: @next_id, at: drop.at, water: 1 }, drop))
    @next_id += 1
  }
}

// Returns the drops that reached the sill.
fn Model.tick(edit self) -> List<Drop> {
  var runners = @drops.filter(drop => not @clings(drop))
  @drops = @drops.filter(drop => @clings(drop)).map(drop => Drop { ..drop, speed: 0, lean: 0 })
  for edit runner in runners { slide(edit runner, @trails) }
  for edit runner in runners { shed(edit runner, edit @trails) }
  for runner in runners.filter(runner => runner.at.y < glass.height) { @set_down(runner) }
  runners.filter(runner => runner.at.y >= glass.height)
}

type Place = Int where 0 <= it <= 11
type Portion = Int where 1 <= it <= 8
type Pause = Int where 1 <= it <= 40

type Step =
  | splash(column: Place, row: Place, portion: Portion, owner: Player?)
  | misting
  | ticks(Pause)

// Drops of a few sizes land on a small grid just above the sill, so that they often tie in size or
// in distance, and some get home.
fn take_step(step: Step, edit pane: Pane, edit model: Model) {
  match step {
    :splash(column, row, portion, owner) => {
      at = spot(300 + 6 * column, 530 + 6 * row)
      _ = pane.land(at, 5 * portion, owner)
      model.land(at, 5 * portion, owner)
    }
    :misting => {
      _ = mist(edit pane, 19)
      model.mist()
    }
    :ticks(count) => for _ in 0..count { expect pane.tick().arrivals == model.tick() }
  }

  expect pane.drops.sorted_by(drop => drop.id) == model.drops and pane.trails == model.trails
}

test "a pane agrees with a plain model" (steps: List<Step>) {
  var pane = Pane(), model = Model { trails: Trails() }
  for step in steps { take_step(step, edit pane, edit model) }
}

test "a long downpour agrees with the model too, as drops grow far past any flick" {
  var pane = Pane(), model = Model { trails: Trails() }, rng = random.new(each(0..20)), largest = 0
  for _ in 0..600 {
    owner = [some(Player.amber), some(Player.teal), none][rng.below(3)]
    step: Step = match rng.below(12) {
      0 => :misting
      1 => :ticks(1 + rng.below(20))
      else => :splash(rng.below(12), rng.below(12), 1 + rng.below(8), owner)
    }

    take_step(step, edit pane, edit model)
    largest = max(largest, pane.drops.map(drop => Int(drop.water)).max() else 0)
  }

  expect largest > 400 and pane.drained > 0
}
