// Why a push soon ends. None of this runs.

part of friction

// How long it can take to pass `max_push`, counting the waits for the motor's power, and 770 ticks
// for a glide that may follow.
pub spec fn Push.ticks_left(self, power: Power) -> F64 {
  opaque

  claim if 50.0 <= @effort <= 655.0 { 770.0 <= result <= 970.0 }

  770.0 + (660.0 - @effort) / 4.0 + ticks_to_catch_up(@effort, @along(power))
}

spec fn ticks_to_catch_up(effort: F64, power: Power) -> F64 {
  claim if 50.0 <= effort <= 655.0 { 0.0 <= result <= 45.0 }

  if F64(power) >= effort - 1.6 { 0.0 } else { 2.0 + (effort - F64(power)) / 40.0 }
}

proof fn counts_down(from: Push, to: Push, power: Power, next: Power) {
  spec (before, after) = (from.along(power), to.along(next))
  spec has_risen = to.effort == from.effort + 4.0 and F64(before) >= from.effort - 4.1

  require 50.0 <= from.effort <= 650.0, 50.0 <= to.effort <= 655.0
  require has_risen or (identical(to, from) and F64(before) <= from.effort - 3.9)
  require after >= before + 40 or F64(after) >= to.effort - 1.6

  claim to.ticks_left(next) <= from.ticks_left(power) - 0.98

  spec (wait, next_wait) =
    (ticks_to_catch_up(from.effort, before), ticks_to_catch_up(to.effort, after))
  prove if after >= before + 40 { F64(after) >= F64(before) + 39.99 }
  if has_risen {
    prove F64(after) >= to.effort - 1.6
  } else {
    prove F64(before) < from.effort - 1.6
    prove next_wait <= wait - 0.99
  }
}

pub spec fn Push.along(self, power: Power) -> Power {
  if @direction == :up { power } else { -power }
}
