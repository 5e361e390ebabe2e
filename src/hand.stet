// Decides whether a hand has a slider.

import ./settings { Settings }

// A finger that rolls on the cap loses contact for a moment, so a touch lasts this much longer.
const touch_hold_ticks = 50

pub type Hand { pub readonly is_touching: Bool = false, hold_left: Size = 0 }

pub fn Hand.new() -> Hand { Hand {} }

pub fn Hand.has_slider(self) -> Bool { @hold_left > 0 }

// Starts a tick. A touch counts from its first reading, with no filter to wait for.
pub fn Hand.sense(edit self, capacitance: u16, settings: Settings) {
  @is_touching = capacitance >= settings.touch_capacitance
    or (@is_touching and capacitance > settings.release_capacitance)

  if @is_touching { @hold_left = touch_hold_ticks } else if @hold_left > 0 { @hold_left -= 1 }
}
