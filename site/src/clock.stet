// Runs each race in time with the screen's frames, and goes on after a rest.
import ./game
import ./incoming
import ./tabs

const ticks_a_second = 60.0

// A hidden tab gets no frames, so a longer gap than this counts as this long.
const longest_frame = 0.25

const resting_time = 2s

// How far the race has got toward its next tick, from 0 to 1.
pub var tick_fraction = 0.0

task run_race {
  run while game.current.derby.phase == :racing and incoming.is_settled

  var last_frame = await Window.next_frame()
  loop {
    now = await Window.next_frame()
    @tick_fraction += min((now - last_frame) / 1000.0, longest_frame) * ticks_a_second
    last_frame = now
    while @tick_fraction >= 1.0 {
      game.tick()
      @tick_fraction -= 1.0
    }
  }
}

task rest {
  run while game.current.derby.phase == :resting and incoming.is_settled
  restart on tabs.era

  game.keep_stage()
  await sleep(resting_time)
  game.move_on()
  incoming.land_flicks()
}
