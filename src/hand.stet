// Decides whether a hand has a slider, and which of the slider's movements are the hand's.

import ./coast { Coast }
import ./settings { Settings }
import ./units { Position, Power, jitter }

// A finger that rolls on the cap loses contact for a moment, so a touch lasts this much longer.
const touch_hold_ticks = 50

// Nothing shows when a gloved hand leaves, so it keeps the slider this long after its last sign.
const unseen_hold_ticks = 500

// How many moves in a row have met resistance. More than this many are treated alike.
pub const max_setbacks = 3
pub type Setbacks = Int where 0 <= it <= max_setbacks

// A slider that has gone no further than `jitter` in this many ticks is too slow to run on.
const trail_ticks = 16
type TrailIndex = Int where 0 <= it < trail_ticks

// A slider's latest positions, in a ring.
data Trail { positions: [Position; trail_ticks] = [0; trail_ticks], oldest: TrailIndex = 0 }

// Returns the position that it forgets.
fn Trail.add(edit self, position: Position) -> Position {
  at = replace(edit @oldest, (@oldest + 1) % trail_ticks)
  replace(edit @positions[at], position)
}

// A nudge can leave a slider just under `jitter` from its anchor, and noise would carry a reading
// over in the end. So an anchor is renewed this often. It goes to where the slider was at the
// renewal before, so that a movement that's under way isn't split in two.
const renewal_ticks = 900
type RenewalTicks = Int where 1 <= it <= renewal_ticks

// Where a hand's movement is measured from.
pub data Anchor { position: Position, next: Position, ticks_left: RenewalTicks }

fn Anchor.new(position: Position) -> Anchor {
  Anchor { position, next: position, ticks_left: renewal_ticks }
}

fn Anchor.age(edit self, position: Position) {
  if @ticks_left > 1 {
    @ticks_left -= 1
  } else {
    self = Anchor { position: @next, next: position, ticks_left: renewal_ticks }
  }
}

pub type Hand {
  pub readonly is_touching: Bool = false,
  pub readonly hold_left: Size = 0,
  pub readonly coast: Coast = Coast(),
  pub readonly anchor: Anchor = Anchor(0),
  pub readonly is_moving: Bool = false,  // Whether the slider is going fast enough to run on.
  trail: Trail = Trail {},
}
  claim if @is_touching { @hold_left > 0 }

pub fn Hand.new() -> Hand { Hand {} }

pub fn Hand.has_slider(self) -> Bool { @hold_left > 0 }

// Starts a tick. A touch counts from its first reading, with no filter to wait for.
pub fn Hand.sense_touch(
  edit self,
  capacitance: u16,
  position: Position,
  is_recording: Bool,
  settings: Settings,
) {
  was_touching = @is_touching
  @is_touching = capacitance >= settings.touch_capacitance
    or (was_touching and capacitance > settings.release_capacitance)

  if @is_touching {
    @hold_left = touch_hold_ticks
  } else if @hold_left > 0 {
    @hold_left -= 1

    // The hand may have stopped just under `jitter` from the anchor. Noise would then carry the
    // reading over it, long after the hand had gone. But a touch may only have dropped out, so a
    // movement that isn't in a gesture yet goes on counting until the hold ends.
    if (was_touching and is_recording) or @hold_left == 0 { @anchor = Anchor(position) }
  }
}

// Takes in where the slider is after a tick at this power. If a hand has moved it, this returns
// where from.
pub fn Hand.sense_movement(
  edit self,
  position: Position,
  power: Power,
  shows_hold_up: Bool,
) -> Position? {
  if power != 0 { @coast = Coast(power) }
  if not @coast.is_over {
    @coast.observe(position, @is_touching, shows_hold_up)
    @anchor = Anchor(position)
  }

  @is_moving = (position - @trail.add(position)).abs() > jitter

  from = @anchor.position
  if (position - from).abs() <= jitter {
    // A bare finger's movement adds up, however slow it is.
    if @is_touching { @anchor = Anchor(from) } else { @anchor.age(position) }
    return none
  }

  if not @is_touching { @hold_left = max(@hold_left, unseen_hold_ticks) }
  @anchor = Anchor(position)
  from
}

// Each setback doubles the wait, so that a hand that stays isn't tugged at twice a second.
pub fn Hand.yield_to_resistance(edit self, earlier: Setbacks) {
  @hold_left = unseen_hold_ticks << earlier
}
