// Decides one motor's power. Each move is a push, a glide and a landing, and then the slider rests.

import ./friction { Friction, Push, learn, notice_speed }
import ./glide { Direction, Glide }
import ./settings { Settings, Tolerance }
import ./track { Goal }
import ./units { Position, Power, max_power, position_noise }

// Power builds by at most this much in a tick, since a sudden push makes the belt click.
const max_power_rise = 40

// A landing leaves time for the slider to stop, and for its average position to catch up.
const landing_ticks = 24
const average_ticks = 8.0

data Rest { average_position: F64 = 0.0, landing_left: Size = landing_ticks }

fn Rest.observe(edit self, position: Position) {
  if @landing_left == landing_ticks { @average_position = F64(position) }
  @average_position += (F64(position) - @average_position) / average_ticks
  if @landing_left > 0 { @landing_left -= 1 }
}

data Move { glide: Glide, sticking: F64 }
type Phase = resting(Rest) | pushing(Push) | gliding(Move)

pub type Servo {
  phase: Phase = :resting(Rest {}),
  pub readonly power: Power = 0,
  pub readonly friction: Friction? = none,
}

pub fn Servo.new() -> Servo { Servo {} }

// Whether the motor is off, with no move under way.
pub fn Servo.is_idle(self) -> Bool { @phase is :resting(_) }

// Spends a tick with the motor off. Nothing is learned from a move that this cuts short.
pub fn Servo.rest(edit self, position: Position) {
  @power = 0
  if edit @phase is :resting(rest) { rest.observe(position) } else { @phase = :resting(Rest {}) }
}

// Sets the power for the next tick.
pub fn Servo.follow(edit self, goal: Goal, position: Position, settings: Settings) {
  @update_phase(goal, position, settings.tolerance)
  force = match edit @phase {
    :resting(_) => {
      @power = 0
      return
    }
    :pushing(push) => push.rise(@power)
    :gliding(move) => move.glide.steer(goal, settings.top_speed)
  }

  @power = soften(@power, force.to_int_clamped(-max_power, max_power))
}

fn Servo.update_phase(edit self, goal: Goal, position: Position, tolerance: Tolerance) {
  match edit @phase {
    :resting(rest) => {
      rest.observe(position)
      if rest.landing_left == 0 and way_to_move(position, goal, tolerance) is some(direction) {
        @phase = :pushing(Push(rest.average_position, direction, @friction))
      }
    }
    :pushing(push) => if push.breakaway(position, @friction) is some(found) {
      glide = Glide(position, push.direction, notice_speed, found.sliding)
      @phase = :gliding(Move { glide, sticking: found.sticking })
    }
    :gliding(move) => {
      move.glide.observe(position, @power)
      if move.glide.is_over(goal) {
        measured = Friction { sticking: move.sticking, sliding: move.glide.sliding_friction }
        @friction = learn(@friction, measured)
        @phase = :resting(Rest {})
      }
    }
  }
}

// Returns none if a resting slider should stay where it is. Noise mustn't wake it, and if the mix
// is on its way to the slider, it's quieter to wait.
fn way_to_move(position: Position, goal: Goal, tolerance: Tolerance) -> Direction? {
  slack = tolerance + position_noise
  if position < min(goal.now, goal.ahead) - slack { return :up }
  if position > max(goal.now, goal.ahead) + slack { return :down }
  none
}

// Power can fall away at once, but only builds gradually.
fn soften(before: Power, wanted: Power) -> Power {
  wanted.clamp(min(before, 0) - max_power_rise, max(before, 0) + max_power_rise)
}
