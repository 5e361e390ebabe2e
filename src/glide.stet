// Carries a moving slider one way, to its aim. Nearly all of the power is feedforward, worked out
// from a smooth plan, so the feedback can be gentle and doesn't turn the sensor's noise into a
// buzz. Lengths are in counts, times in ticks, and forces in motor power.

part proofs/glide

import ./track { Goal, lead_ticks }
import ./units { Position, Power, Speed, jitter, max_power, max_power_rise }

// The nominal slider: the force for each unit of acceleration, and of speed.
const inertia = 280.0
const drag = 14.0

const max_acceleration = 0.5

// A slider that eased all the way to a halt would stick short of its aim. So it keeps this speed
// until it's this close, and friction does the rest.
const landing_speed = 1.0
const landing_distance = 1.0

// No slider can glide as slowly as this many counts in `lead_ticks`. It follows such a mix in
// steps.
const crawl = 4

// The feedback's force for each count of error, and for each unit of error in the speed. It's
// averaged over a few ticks, to take the hiss out of it.
const position_gain = 5.0
const speed_gain = 55.0
const feedback_ticks = 2.0

// The observer's errors shrink by this factor in each tick. Its gains put all three poles there.
const pole = 0.8
const position_correction = 1.0 - pole * pole * pole
const speed_correction = 1.5 * (1.0 - pole) * (1.0 - pole) * (1.0 + pole)
const load_correction = inertia * (1.0 - pole) * (1.0 - pole) * (1.0 - pole)

// The observer starts from a guess at the speed, so its load means nothing for this long.
const warmup_ticks = 24

// After a hold-up, the observer takes this long to find the slider's speed again.
const hold_up_recovery_ticks = 10
type RecoveryTicks = Int where 0 <= it <= hold_up_recovery_ticks

// Sliding friction is the load's average over about this many ticks.
const learning_ticks = 28.0

// Friction only ever holds a slider back, so a load below this is a hand that's pulling it along.
const min_load = -80.0

// Gentle feedback is slow to load a hand that only stands still, and the error shows that sooner.
const max_error = 40.0

pub table Direction | sign: F64 {
  down              | -1.0
  up                | 1.0
}

data Motion { position: F64, speed: F64 }

fn Motion.advance(edit self, acceleration: F64) {
  @position += @speed + acceleration / 2.0
  @speed += acceleration
}

// Its positions, speeds and forces are all measured along its direction.
pub type Glide {
  pub readonly direction: Direction,
  planned: Motion,
  observed: Motion,
  load: F64,  // The observed force of all that holds the slider back.
  feedback: F64 = 0.0,
  warmup_left: Size = warmup_ticks,
  hold_up_recovery_left: RecoveryTicks = 0,
  pub readonly sliding_friction: F64,
}

// Takes over a slider that has just come unstuck, and is moving at about `speed`.
pub fn Glide.new(
  position: Position,
  direction: Direction,
  speed: F64,
  sliding_friction: F64,
) -> Glide {
  claim if 0.0 <= speed <= 16.0 and -100.0 <= sliding_friction <= 1000.0 { result.is_on_track() }

  motion = Motion { position: F64(position) * direction.sign, speed }
  Glide { direction, planned: motion, observed: motion, load: sliding_friction, sliding_friction }
}

fn Glide.along(self, value: Int) -> F64 { F64(value) * @direction.sign }

// The slider may have sped up or slowed down in a hold-up, so its speed has to be found again.
pub fn Glide.recover_from_hold_up(edit self) { @hold_up_recovery_left = hold_up_recovery_ticks }

// Takes in where the slider is after a tick at this power, and perhaps after a hold-up too.
pub fn Glide.observe(edit self, position: Position, power: Power, may_show_hold_up: Bool) {
  claim if (old self).is_bounded() { @is_resisted_or_near(position) }
  claim every place: Position {
    may_show_hold_up or identical(@ticks_left(place), (old self).ticks_left(place))
  }

  shows_hold_up =
    may_show_hold_up and @along(position) - @observed.position - @observed.speed > F64(jitter)
  if shows_hold_up {
    @observed.position = @along(position)
    @recover_from_hold_up()
    @plan_from(position)
  } else if @hold_up_recovery_left > 0 {
    @observe_speed(position, power)
  } else {
    @observe_load(position, power)
  }
}

fn Glide.plan_from(edit self, position: Position) {
  @planned = Motion { position: @along(position), speed: @observed.speed.clamp(0.0, 16.0) }
}

// Returns the surprise, which is how far the slider is ahead of where it was expected.
fn Glide.observe_motion(edit self, position: Position, power: Power) -> F64 {
  @observed.advance((@along(power) - drag * @observed.speed - @load) * (1.0 / inertia))
  surprise = @along(position) - @observed.position
  @observed.position += position_correction * surprise
  @observed.speed += speed_correction * surprise
  surprise
}

// While it's recovering, a surprise says nothing about the load, and the plan can't be kept.
fn Glide.observe_speed(edit self, position: Position, power: Power) {
  claim if (old self).is_bounded() { @is_resisted_or_near(position) }

  _ = @observe_motion(position, power)
  @plan_from(position)
}

fn Glide.observe_load(edit self, position: Position, power: Power) {
  // A surprise that left the plan any further from the slider would have shown in the load.
  claim if (old self).is_bounded() { @is_resisted_or_near(position) }

  surprise = @observe_motion(position, power)
  @load -= load_correction * surprise
  prove if (old self).is_bounded() and min_load <= @load <= 1000.0 {
    surprise.abs() <= 491.5
      and (@along(position) - @observed.position).abs() <= 251.8
      and @observed.speed.abs() <= 2000.0
  }

  if @warmup_left > 0 {
    @warmup_left -= 1
  } else {
    @sliding_friction += (@load - @sliding_friction) * (1.0 / learning_ticks)
    prove if (old self).is_bounded() and min_load <= @load <= 1000.0 {
      -100.0 <= @sliding_friction <= 1001.0
    }
  }
}

// Plans the tick after one at this power, and returns the force for it, toward higher positions.
pub fn Glide.steer(edit self, goal: Goal, top_speed: Speed, power: Power) -> F64 {
  spec is_on_track = (old self).is_on_track()
  claim if is_on_track { @is_bounded() }
  claim @hold_up_recovery_left == max(old @hold_up_recovery_left - 1, 0)
  claim if is_on_track and goal.now == goal.ahead { @reach() >= (old self).reach() + 0.999 }
  claim every place: Position {
    if is_on_track and goal.now == goal.ahead and (old self).distance_to(place) <= 320.0 {
      @ticks_left(place) <= (old self).ticks_left(place) - 0.98
    }
  } by {
    counts_down(old self, self, place)
  }

  // The plan is critically damped, so it doesn't overshoot, and trails a ramp by `lead_ticks`.
  gap = @along(goal.ahead) - @planned.position
  least_speed = if (goal.ahead - goal.now).abs() <= crawl { landing_speed } else { 0.0 }
  wanted_speed = min(max(gap / F64(lead_ticks), least_speed), F64(top_speed))
  wanted_acceleration = (wanted_speed - @planned.speed) * (4.0 / F64(lead_ticks))
  acceleration = wanted_acceleration.clamp(-max_acceleration, @acceleration_limit(power))

  feedforward = inertia * acceleration + drag * @planned.speed + @sliding_friction
  correction = position_gain * (@planned.position - @observed.position)
    + speed_gain * (@planned.speed - @observed.speed)

  @feedback += (correction - @feedback) / feedback_ticks
  @planned.advance(acceleration)
  if @hold_up_recovery_left > 0 { @hold_up_recovery_left -= 1 }
  (feedforward + @feedback) * @direction.sign
}

// Power only builds gradually, and a plan that didn't wait for it would leave the slider behind as
// a hand does. The plan can always count on one tick's rise, so that it never stalls.
fn Glide.acceleration_limit(self, power: Power) -> F64 {
  claim 0.14 <= result <= max_acceleration

  steady = drag * @planned.speed + @sliding_friction + @feedback
  spare = (max(@along(power), 0.0) - steady).to_int_clamped(0, max_power)
  min(F64(spare + max_power_rise) / inertia, max_acceleration)
}

// Whether the slider has reached its aim, or the mix has turned around and passed it.
pub fn Glide.is_over(self, goal: Goal) -> Bool {
  @along(goal.ahead) - @observed.position <= landing_distance
}

// Whether something other than friction of up to `max_load` is acting on the slider.
pub fn Glide.is_resisted(self, max_load: F64) -> Bool {
  // Around a spike, the filtered position is off by a tick's travel.
  allowed_error = max_error + @planned.speed
  not (min_load <= @load <= max_load)
    or (@planned.position - @observed.position).abs() > allowed_error
}
