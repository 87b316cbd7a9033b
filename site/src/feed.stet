// Passes the derby's news on to whatever shows it.
import ./commentary { Remark }
import ./news { News }
import ./picture/effects { Effect }

const most_remarks = 8

pub data Line { key number: Int, remark: Remark }

// The latest remarks, oldest first.
pub var lines = List<Line>()

pub var recent = List<Effect>()

pub fn publish(event: News, is_last_heat: Bool) {
  @recent.push(Effect { event })
  remark = commentary.remark_on(event, is_last_heat) else return
  @lines.push(Line { number: (@lines.last()?.number else 0) + 1, remark })
  if @lines.size > most_remarks { @lines.remove(0) }
}

pub fn age_by(seconds: F64) {
  if @recent.is_empty() { return }
  for edit effect in @recent { effect.age += seconds }
  @recent.retain(effect => effect.age < effects.longest)
}

pub fn clear() {
  @lines.clear()
  @recent.clear()
}
