// What's been learned of a slider's friction, and the rising push that measures it.

part proofs/friction

import ./glide { Direction }
import ./settings { Tolerance }
import ./track { Goal }
import ./units { Position, Power, jitter, position_noise }

// Nothing is known of a new slider, so its push starts low enough for the loosest one.
const first_push = 60.0

// A push jumps to this share of the learned sticking, and then rises by `push_rise` in each tick.
const head_start = 0.85
const push_rise = 4.0

// A slider's movement stands out at this distance, from the noise in its reading and in its origin.
// By then it has been loose for about this many ticks, and has reached about this speed.
const notice_distance = F64(position_noise) + 2.0
const notice_ticks = 11.0
pub const notice_speed = 1.5

// Until sliding friction has been measured, it's taken to be this share of sticking.
const usual_sliding_share = 0.75

// Each move shifts what's been learned this share of the way to what it measured.
const learning_rate = 0.5

// No healthy slider needs a harder push than this, so one that does is being held.
const max_push = 650.0

// The most force that friction can explain. It leaves room for friction that varies along the
// travel, and for a slider that's heavier than the nominal one.
pub fn friction_limit(sticking: F64) -> F64 { sticking * 1.25 + 100.0 }

// The motor power that starts a slider moving, and the power that keeps it moving.
pub data Friction { sticking: F64, sliding: F64 }

// It's a little wider than what a move can measure, to leave room for rounding.
pub spec fn is_plausible(known: Friction?) -> Bool {
  friction = known else return true
  59.0 <= friction.sticking <= 661.0 and -1.0 <= friction.sliding <= 1002.0
}

pub fn learn(known: Friction?, measured: Friction) -> Friction {
  spec is_measurable = 60.0 <= measured.sticking <= 660.0 and 0.0 <= measured.sliding <= 1001.0
  claim if is_plausible(known) and is_measurable { is_plausible(result) }

  before = known else return measured
  Friction {
    sticking: before.sticking + (measured.sticking - before.sticking) * learning_rate,
    sliding: before.sliding + (measured.sliding - before.sliding) * learning_rate,
  }
}

// A push on a stuck slider, which rises until the slider moves.
pub type Push { origin: F64, pub readonly direction: Direction, pub readonly effort: F64 }

pub fn Push.new(origin: F64, direction: Direction, known: Friction?) -> Push {
  Push {
    origin,
    direction,
    effort: known.map(friction => friction.sticking * head_start) else first_push,
  }
}

// Returns the force for the next tick. It only rises once the motor's power has caught up with it.
pub fn Push.rise(edit self, power: Power) -> F64 {
  spec may_rise = 50.0 <= old @effort <= 650.0
  claim if may_rise { 50.0 <= @effort <= 655.0 }
  claim if may_rise and @direction == :up { 49.0 <= result <= 656.0 and result >= @effort - 0.01 }
  claim if may_rise and @direction == :down {
    -656.0 <= result <= -49.0 and result <= 0.01 - @effort
  }

  claim every next: Power {
    if may_rise and (@along(next) >= @along(power) + 40 or F64(@along(next)) >= @effort - 1.6) {
      @ticks_left(next) <= (old self).ticks_left(power) - 0.98
    }
  } by {
    counts_down(old self, self, power, next)
  }

  if F64(power) * @direction.sign > @effort - push_rise { @effort += push_rise }
  @effort * @direction.sign
}

// Returns what the push has measured, or none if the slider is still stuck.
pub fn Push.breakaway(self, position: Position, known: Friction?) -> Friction? {
  if @progress(position) <= notice_distance { return none }

  sticking = max(@effort - push_rise * notice_ticks, first_push)
  sliding = min(known?.sliding else sticking * usual_sliding_share, sticking)
  Friction { sticking, sliding }
}

// Whether the slider has gone the wrong way, or has stayed put under a push that should have freed
// it.
pub fn Push.is_resisted(self, position: Position, known: Friction?) -> Bool {
  limit = known.map(friction => min(friction_limit(friction.sticking), max_push)) else max_push
  @progress(position) < -F64(jitter) or @effort > limit
}

// Whether the mix is still out of tolerance, on the side that's being pushed toward.
pub fn Push.is_needed(self, goal: Goal, tolerance: Tolerance) -> Bool {
  min(@progress(goal.now), @progress(goal.ahead)) > F64(tolerance)
}

fn Push.progress(self, position: Position) -> F64 { (F64(position) - @origin) * @direction.sign }
