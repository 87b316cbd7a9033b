// Passes the derby's news on to the picture, the speaker and the commentary.
import ./commentary { Remark }
import ./news { News }
import ./notes
import ./picture/effects { Effect }
import ./sound

const most_remarks = 8

pub data Line { key number: Int, remark: Remark }

// The latest remarks, oldest first.
pub var lines = List<Line>()

pub var recent = List<Effect>()

pub fn publish(event: News, is_last_heat: Bool) {
  @recent.push(Effect { event })
  for note in notes.notes_for(event) { sound.play(note) }
  remark = commentary.remark_on(event, is_last_heat) else return
  @lines.push(Line { number: (@lines.last()?.number else 0) + 1, remark })
  if @lines.size > most_remarks { @lines.remove(0) }
}

pub fn age_by(seconds: F64) {
  if @recent.is_empty() { return }
  for edit effect in @recent { effect.age += seconds }
  @recent.retain(effect => effect.age < effects.longest)
}

pub fn clear() {
  @lines.clear()
  @recent.clear()
}
