// Simulates daily catches of fish, some of which may be shy.

import random
import unseen { Source }

// A fish's log odds of being caught on a day are those of `chance`, plus `spread` times a normal
// draw. So with a spread of 0, the fish are all alike.
pub data Lake { population: Size, chance: F64, spread: F64 }

pub fn Lake.catches(self, edit rng: random.Rng, day_count: Size) -> List<Source<Int>> {
  var days = List.filled_by(day_count, day => Source<Int> { name: "day {day}", keys: [] })
  for fish in 0..@population {
    odds = @chance / (1.0 - @chance) * (@spread * rng.normal()).exp()
    for edit day in days {
      if rng.chance(odds / (1.0 + odds)) { day.keys.push(fish) }
    }
  }

  days
}
