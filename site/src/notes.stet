// What each event sounds like.
import ./news { News }

// A note slides from one pitch to another, in hertz, which is what makes it sound like water.
// `delay` and `length` are in seconds.
pub data Note { from: F64, to: F64, length: F64, loudness: F64, delay: F64 = 0.0 }

const chord = [523.25, 659.25, 783.99, 1046.5]

pub fn notes_for(event: News) -> List<Note> {
  match event {
    :flicked(_, _, drop) => [plip(drop.water, 0.22)]
    :swallowed(bead, merged) if merged.owner is not none and bead.water > 1 => {
      [plip(merged.water, min(0.03 + F64(bead.water) * 0.008, 0.16))]
    }
    :captured(_, _) => [Note { from: 160.0, to: 720.0, length: 0.35, loudness: 0.25 }]
    :tied(_) => [Note { from: 600.0, to: 200.0, length: 0.5, loudness: 0.2 }]
    :arrived(drop, 0) if drop.owner is not none => {
      [Note { from: 190.0, to: 90.0, length: 0.3, loudness: 0.22 }]
    }
    :arrived(drop, worth) if drop.owner is not none =>
      List.filled_by(worth + 1, step => chime(step))
    else => []
  }
}

// The heavier a drop is, the lower it sounds.
fn plip(water: Int, loudness: F64) -> Note {
  pitch = 3200.0 / F64(water + 4).sqrt()
  Note { from: pitch, to: pitch * 2.1, length: 0.11, loudness }
}

fn chime(step: Int) -> Note {
  Note { from: chord[step], to: chord[step], length: 0.8, loudness: 0.12, delay: F64(step) * 0.09 }
}
