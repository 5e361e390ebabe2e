// Tells whether a slider has been touched or moved in this pass. A gesture can't show that, since
// it may have begun before the pass, or be measured from where the slider stood before it.

import ./automation { Grip }
import ./coast { Coast }
import ./units { Position, jitter }

pub type PassWatch = starting | running_on(Coast) | standing_at(Position) | disturbed

pub fn PassWatch.observe(edit self, grip: Grip) {
  if grip.is_touching { self = :disturbed }

  // A hand may have thrown the slider just before the pass, and left. It can do that even in the
  // wait after the motor, which may then end while the slider is still running on.
  if self is :starting {
    self = if grip.is_moving { :running_on(Coast()) } else { :standing_at(grip.position) }
  }

  match edit self {
    :running_on(coast) => {
      coast.observe(grip.position, is_touched: false, shows_hold_up: false)
      if coast.is_over { self = :standing_at(grip.position) }
    }
    :standing_at(place) => if (grip.position - place).abs() > jitter { self = :disturbed }
    :starting | :disturbed => {}
  }
}
