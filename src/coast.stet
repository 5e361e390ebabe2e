// Watches a slider whose power has been cut, until its movement can't be the motor's any more.
// Friction slows a coasting slider until it stops, so one that has stopped, has turned around or
// isn't slowing has nothing left of the motor's push.

import ./units { Position, jitter, max_position }

// Over this many ticks, the slowing of even a badly worn slider stands out from the noise.
pub const span_ticks = 32

type SpanTicks = Int where 0 <= it < span_ticks
type Travel = Int where -max_position <= it <= max_position

pub type Coast {
  pub readonly is_over: Bool = false,
  pub readonly older: Position? = none,  // The last two marks, which are a span apart.
  pub readonly newer: Position? = none,
  pub readonly ticks_to_skip: SpanTicks = 0,
}

pub fn Coast.new() -> Coast { Coast {} }

// Takes in where the slider is in each tick, from the last one that was powered.
pub fn Coast.observe(edit self, position: Position) {
  if @ticks_to_skip > 0 {
    @ticks_to_skip -= 1
    return
  }

  if @older is some(older) and @newer is some(newer) {
    @is_over = not is_slowing(newer - older, position - newer)
  }

  (@older, @newer, @ticks_to_skip) = (@newer, position, span_ticks - 1)
}

// Whether a slider that traveled these distances, in two spans in a row, may still be coasting.
// Each distance can be off by `jitter`.
fn is_slowing(earlier: Travel, later: Travel) -> Bool {
  jitter < later < earlier - 2 * jitter or earlier + 2 * jitter < later < -jitter
}
