// Why a glide that has stopped getting anywhere soon ends. None of this runs.

part of glide

// Loose limits, which keep its floats finite for the proofs.
pub spec fn Glide.is_bounded(self) -> Bool {
  @planned.position.abs() <= 5000.0
    and -0.01 <= @planned.speed <= 16.01
    and @observed.position.abs() <= 5000.0
    and @observed.speed.abs() <= 2000.0
    and -100.0 <= @load <= 1000.0
    and -100.0 <= @sliding_friction <= 1001.0
}

// Whether there's room within those limits for the plan's next step.
pub spec fn Glide.is_on_track(self) -> Bool {
  @is_bounded() and -4500.0 <= @planned.position <= 4500.0
}

pub spec fn Glide.is_recovering(self) -> Bool { @hold_up_recovery_left > 0 }

pub spec fn Glide.distance_to(self, place: Position) -> F64 {
  (@planned.position - @along(place)).abs()
}

spec fn Glide.is_resisted_or_near(self, position: Position) -> Bool {
  @is_resisted(1000.0)
    or (@is_on_track() and every place: Position {
      if (place - position).abs() <= 12 { @distance_to(place) <= 320.0 }
    })
}

// Where the plan would come to a halt, if it wanted no more speed.
spec fn Glide.reach(self) -> F64 { @planned.position + 7.5 * @planned.speed }

// If the mix stands still and the slider stays near this place, the plan can only go on this long.
pub spec fn Glide.ticks_left(self, place: Position) -> F64 {
  opaque

  claim 1.0 <= result <= if @is_recovering() { 780.0 } else { 769.0 }

  if @is_recovering() { return 769.0 + F64(@hold_up_recovery_left) }
  room = @room(place)
  if room < 1.0 { 1.0 } else if room < 769.0 { room } else { 769.0 }
}

spec fn Glide.room(self, place: Position) -> F64 { @along(place) + 444.0 - @reach() }

proof fn counts_down(from: Glide, to: Glide, place: Position) {
  require from.is_bounded(), to.is_bounded(), from.direction == to.direction
  require to.reach() >= from.reach() + 0.999, from.distance_to(place) <= 320.0
  require to.hold_up_recovery_left == max(from.hold_up_recovery_left - 1, 0)
  claim to.ticks_left(place) <= from.ticks_left(place) - 0.98

  prove 3.0 <= from.room(place) <= 765.0
  prove to.room(place) <= from.room(place) - 0.99
}
