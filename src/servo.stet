// Decides one motor's power. Each move is a push, a glide and a landing, and then the slider rests.

part proofs/servo

import ./friction { Friction, Push, friction_limit, is_plausible, learn, notice_speed }
import ./glide { Direction, Glide }
import ./hand { Setbacks, max_setbacks }
import ./settings { Settings, Tolerance }
import ./spec/rules { is_gentle, lands, nears_rest }
import ./track { Goal }
import ./units { Position, Power, jitter, max_power, max_power_rise, position_noise }

// A landing leaves time for the slider to stop, and for its average position to catch up.
const landing_ticks = 24
const average_ticks = 8.0

// Where a glide ended, and the friction that's known if the slider stays there through its landing.
data Arrival { position: Position, direction: Direction, friction: Friction }

// Friction can stop a slider but can't turn it around, so one that goes back was pressing on a
// hand.
fn Arrival.is_undone(self, position: Position) -> Bool {
  F64(@position - position) * @direction.sign > F64(jitter)
}

data Rest {
  average_position: F64 = 0.0,
  landing_left: Size = landing_ticks,
  arrival: Arrival? = none,
}

fn Rest.observe(edit self, position: Position) {
  claim if (old self).is_bounded() { @is_bounded() }
  claim every place: Position {
    if (old self).is_bounded() and (place - position).abs() <= 3 and @landing_left > 0 {
      @ticks_left(place) <= (old self).ticks_left(place) - 0.98
    }
  } by {
    counts_down(old self, self, position, place)
  }

  // A push measures from the average, so the landing starts over while the slider is still moving.
  if (F64(position) - @average_position).abs() > F64(jitter) { @landing_left = landing_ticks }
  if @landing_left == landing_ticks { @average_position = F64(position) }
  @average_position += (F64(position) - @average_position) / average_ticks
  if @landing_left > 0 { @landing_left -= 1 }
}

data Move { glide: Glide, sticking: F64 }
type Phase = resting(Rest) | pushing(Push) | gliding(Move)

pub type Servo {
  phase: Phase = :resting(Rest {}),
  pub readonly setbacks: Setbacks = 0,
  pub readonly power: Power = 0,
  pub readonly friction: Friction? = none,
}
  claim if @phase is :resting(_) { @power == 0 }
  claim is_plausible(@friction)
  claim if @phase is :resting(rest) { rest.is_bounded() and is_plausible(rest.arrival?.friction) }
  claim if @phase is :pushing(push) { 50.0 <= push.effort <= 655.0 }
  claim if @phase is :gliding(move) { 60.0 <= move.sticking <= 660.0 and move.glide.is_bounded() }

pub fn Servo.new() -> Servo { Servo {} }

// Whether the motor is off, with no move under way.
pub fn Servo.is_resting(self) -> Bool { @phase is :resting(_) }

// Spends a tick with the motor off. Nothing is learned from a move that this cuts short.
pub fn Servo.rest(edit self, position: Position) {
  claim lands(old self, self, position)

  @power = 0
  @phase.cut_short(position)
}

fn Phase.cut_short(edit self, position: Position) {
  if edit self is :resting(rest) {
    rest.arrival = none
    rest.observe(position)
  } else {
    self = :resting(Rest {})
  }
}

// A move met resistance, after this many others in a row had.
pub data Resistance { earlier: Setbacks }

// Sets the power for the next tick. If the move meets resistance, that's 0.
pub fn Servo.follow(
  edit self,
  goal: Goal,
  position: Position,
  settings: Settings,
  may_show_hold_up: Bool,
) -> Resistance? {
  spec way = way_to_move(position, goal, settings.tolerance)
  claim is_gentle(old self, self)
  claim lands(old self, self, position)
  claim if (old self).is_idle() and goal.now == position { @is_idle() and result is none }
  claim if goal.now == goal.ahead and not may_show_hold_up { nears_rest(old self, self, position) }
  claim if (old self).is_resting() and @landing_left() == 0 and result is none {
    (@power > 0) == (way == :up)
      and (@power < 0) == (way == :down)
      and @is_resting() == (way is none)
  }

  if edit @phase is :gliding(move) { move.glide.observe(position, @power, may_show_hold_up) }
  if @phase.is_resisted(position, @friction) {
    @power = 0
    @phase.cut_short(position)
    return @count_setback()
  }

  @update_phase(goal, position, settings.tolerance, may_show_hold_up)
  @power = match edit @phase {
    :resting(_) => 0
    :pushing(push) => press(edit push, @power)
    :gliding(move) => soften(@power, move.glide.steer(goal, settings.top_speed, @power))
  }

  none
}

fn Phase.is_resisted(self, position: Position, known: Friction?) -> Bool {
  match self {
    :resting(rest) => rest.arrival is some(arrival) and arrival.is_undone(position)
    :pushing(push) => push.is_resisted(position, known)
    :gliding(move) => move.glide.is_resisted(friction_limit(move.sticking))
  }
}

fn Servo.count_setback(edit self) -> Resistance {
  // Resistance that's still there may be dirt and not a hand, so the friction is learned afresh.
  if @setbacks > 0 { @friction = none }
  Resistance { earlier: replace(edit @setbacks, min(@setbacks + 1, max_setbacks)) }
}

fn Servo.update_phase(
  edit self,
  goal: Goal,
  position: Position,
  tolerance: Tolerance,
  may_show_hold_up: Bool,
) {
  claim lands(old self, self, position)
  claim match (old @phase, @phase) {
    (:resting(_), :resting(_)) =>
      @landing_left() > 0 or way_to_move(position, goal, tolerance) is none
    (:resting(_), :pushing(push)) => (old self).landing_left() <= 1
      and push.effort <= 650.0
      and way_to_move(position, goal, tolerance) == push.direction
    (:pushing(_), :gliding(move)) =>
      move.glide.is_on_track() and (may_show_hold_up or not move.glide.is_recovering())
    (_, :resting(_)) => @landing_left() == landing_ticks
    else => identical(self, old self)
  }

  match edit @phase {
    :resting(rest) => {
      rest.observe(position)
      if rest.landing_left > 0 { return }

      if rest.arrival.take() is some(arrival) { (@friction, @setbacks) = (arrival.friction, 0) }
      if way_to_move(position, goal, tolerance) is some(direction) {
        @phase = :pushing(Push(rest.average_position, direction, @friction))
      }
    }
    :pushing(push) => if push.breakaway(position, @friction) is some(found) {
      var glide = Glide(position, push.direction, notice_speed, found.sliding)
      if may_show_hold_up { glide.recover_from_hold_up() }
      @phase = :gliding(Move { glide, sticking: found.sticking })
    } else if not push.is_needed(goal, tolerance) {
      @rest(position)
    }
    :gliding(move) => {
      if move.glide.is_over(goal) {
        // A hand that helps a slider along can make its friction seem to be less than none.
        measured = Friction {
          sticking: move.sticking,
          sliding: max(move.glide.sliding_friction, 0.0),
        }

        friction = learn(@friction, measured)
        arrival = Arrival { position, direction: move.glide.direction, friction }
        (@phase, @power) = (:resting(Rest { arrival }), 0)
      }
    }
  }
}

// Returns none if a resting slider should stay where it is. Noise mustn't wake it, and if the mix
// is on its way to the slider, it's quieter to wait.
fn way_to_move(position: Position, goal: Goal, tolerance: Tolerance) -> Direction? {
  slack = tolerance + position_noise
  if position < min(goal.now, goal.ahead) - slack { return :up }
  if position > max(goal.now, goal.ahead) + slack { return :down }
  none
}

fn press(edit push: Push, power: Power) -> Power {
  spec may_rise = 50.0 <= (old push).effort <= 650.0
  claim push.direction == (old push).direction
  claim if may_rise { 50.0 <= push.effort <= 655.0 and push.along(result) > 0 }
  claim if may_rise {
    push.ticks_left(result) <= (old push).ticks_left(power) - 0.98
  }

  next = soften(power, push.rise(power))
  prove if may_rise {
    push.along(next) >= push.along(power) + 40 or F64(push.along(next)) >= push.effort - 1.6
  }

  next
}

// Power can fall away at once, but only builds gradually.
fn soften(before: Power, force: F64) -> Power {
  claim if 1.0 <= force <= 1000.0 {
    result > 0 and (F64(result) >= force - 1.5 or result >= before + 40)
  }

  claim if -1000.0 <= force <= -1.0 {
    result < 0 and (F64(result) <= force + 1.5 or result <= before - 40)
  }

  wanted = force.to_int_clamped(-max_power, max_power)
  wanted.clamp(min(before, 0) - max_power_rise, max(before, 0) + max_power_rise)
}
