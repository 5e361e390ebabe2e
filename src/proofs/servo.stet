// Why a move and its landing soon end. None of this runs.

part of servo

// Whether it's resting, and isn't waiting to see if the slider stays where a glide left it.
pub spec fn Servo.is_idle(self) -> Bool { @phase is :resting(rest) and rest.arrival is none }

// How long a slider that's resting still has to wait before its next move.
pub spec fn Servo.landing_left(self) -> Int {
  if @phase is :resting(rest) { rest.landing_left } else { 0 }
}

// If the mix stands still and the slider stays near this place, its move ends within this long.
pub spec fn Servo.ticks_to_rest(self, place: Position) -> F64 {
  opaque

  claim 0.0 <= result <= 970.0

  match @phase {
    :resting(_) => 0.0
    :pushing(push) => push.ticks_left(@power)
    :gliding(move) => move.glide.ticks_left(place)
  }
}

// If a resting slider stays near this place, its landing ends within this long.
pub spec fn Servo.ticks_to_land(self, place: Position) -> F64 {
  opaque

  claim 0.0 <= result <= 71.0

  if @phase is :resting(rest) { rest.ticks_left(place) } else { 0.0 }
}

spec fn Rest.is_bounded(self) -> Bool {
  @landing_left <= landing_ticks and -1.0 <= @average_position <= 4096.0
}

spec fn Rest.error(self, place: Position) -> F64 { (@average_position - F64(place)).abs() }

// The landing may start over until the average has come near the place.
spec fn Rest.ticks_left(self, place: Position) -> F64 {
  opaque

  claim if @is_bounded() { 0.0 <= result <= 71.0 }

  error = @error(place)
  if error <= 4.5 { F64(@landing_left) } else if error <= 11.5 { 6.0 * error } else { 71.0 }
}

proof fn counts_down(from: Rest, to: Rest, position: Position, place: Position) {
  spec gap = F64(position) - from.average_position
  spec is_restarted = gap.abs() > 8.0 or from.landing_left == 24

  require from.is_bounded(), to.is_bounded(), (place - position).abs() <= 3
  require if is_restarted {
    to.landing_left == 23 and (to.average_position - F64(position)).abs() <= 0.001
  } else {
    to.landing_left == from.landing_left - 1
      and (to.average_position - (from.average_position + gap / 8.0)).abs() <= 0.001
  }

  claim to.ticks_left(place) <= from.ticks_left(place) - 0.98

  prove (F64(position) - F64(place)).abs() <= 3.001
  if is_restarted {
    prove to.error(place) <= 4.5
    prove from.landing_left == 24 or from.error(place) > 4.5
  } else if from.error(place) <= 4.5 {
    prove to.error(place) <= 4.5
  } else {
    prove from.error(place) <= 11.5
    prove to.error(place) <= from.error(place) - 0.18
  }
}
