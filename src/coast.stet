// Watches a slider whose power has been cut, until its movement can't be the motor's any more.
// Friction slows a coasting slider until it stops. A finger that it ran into may then give some of
// the motor's push back, like a spring.

import ./units { Position, Power, jitter, max_position }

// Over this many ticks, the slowing of even a badly worn slider stands out from the noise.
pub const span_ticks = 32

// A stiff finger has sprung back within two spans. One that's soft enough to take longer lets a
// slider run on at least this far.
const soft_travel = 40

// The motor can press far into a hand that it can't sense, and it may take this many more spans for
// the spring-back to start slowing. Each one more would lose longer pulls altogether.
const max_rebound_spans = 1

type ReboundSpans = Int where 0 <= it <= max_rebound_spans
type SpanTicks = Int where 0 <= it < span_ticks
type Travel = Int where -max_position <= it <= max_position

pub type Coast {
  pub readonly last_power: Power,
  pub readonly is_over: Bool = false,
  pub readonly older: Position? = none,  // The last two marks, which are a span apart.
  pub readonly newer: Position? = none,
  pub readonly ticks_to_skip: SpanTicks = 0,
  pub readonly rebound_spans: ReboundSpans = max_rebound_spans,
  pub readonly has_hold_up: Bool = false,  // Whether a hold-up has shown in this span.
}

pub fn Coast.new(last_power: Power = 0) -> Coast { Coast { last_power } }

// Takes in where the slider is in each tick, from the last one that was powered.
pub fn Coast.observe(edit self, position: Position, is_touched: Bool, shows_hold_up: Bool) {
  if shows_hold_up { @has_hold_up = true }
  if @ticks_to_skip > 0 {
    @ticks_to_skip -= 1
    return
  }

  if @older is some(older) and @newer is some(newer) {
    (earlier, later) = (@onward(newer - older), @onward(position - newer))

    // A span that lasted longer than it seems to have can hide the slowing.
    may_be_coasting = is_slowing(earlier, later) or (@has_hold_up and later.abs() > jitter)
    @is_over = not may_be_coasting and not @may_spring_back(earlier, later, is_touched)
    @rebound_spans = max(@rebound_spans - 1, 0)
  }

  (@older, @newer, @ticks_to_skip, @has_hold_up) = (@newer, position, span_ticks - 1, false)
}

fn Coast.onward(self, travel: Travel) -> Travel {
  if @last_power < 0 { -travel } else { travel }
}

// Whether a slider that has stopped going on may be getting some of the motor's push back from a
// finger. The motor stops as soon as it meets a bare one, so only coasting can have pressed that.
fn Coast.may_spring_back(self, earlier: Travel, later: Travel, is_touched: Bool) -> Bool {
  if later > jitter { return false }
  if is_touched or @rebound_spans == 0 { return earlier > soft_travel }
  earlier > jitter or later < -jitter
}

// Whether a slider that traveled these distances, in two spans in a row, may still be coasting.
// Each distance can be off by `jitter`.
fn is_slowing(earlier: Travel, later: Travel) -> Bool {
  jitter < later < earlier - 2 * jitter or earlier + 2 * jitter < later < -jitter
}
