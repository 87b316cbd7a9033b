import ./rules/drop { Drop }
import ./rules/glass { spot }

test "a better cup rings more notes, and clear water rings none" {
  clear = Drop { id: 1, at: spot(10, 620), water: 50 }
  teal = Drop { ..clear, owner: :teal }
  expect [0, 1, 2, 3].map(worth => Int(notes_for(:arrived(teal, worth)).size)) == [1, 2, 3, 4]
  expect notes_for(:arrived(clear, 3)).is_empty() and notes_for(:swallowed(clear, clear)).is_empty()
}
