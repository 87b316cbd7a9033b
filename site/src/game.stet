// The derby that's being played.
import ./rules/derby { Derby }

pub var derby = Derby(Random.below(1_000_000))
