// A *hold-up* is a gap between two ticks, left by a slow call: a stop, a locate, a retime or a
// load. The sliders move on unseen meanwhile, and that mustn't be taken for a hand. It's allowed
// for in these steps:
// 1. The call `report`s it here. The driver can't tell how long it lasted, if at all.
// 2. Each of the next three ticks `may_show_hold_up`, on every slider.
// 3. In such a tick, a position that's further on than noise can explain `shows_hold_up`.
// 4. A gliding slider then has to `recover_from_hold_up`, in glide.stet. For a coasting one, the
//    span `has_hold_up` and can't show that it has stopped slowing, in coast.stet.

import ./units { Position, jitter }

// The unseen travel takes up to this many ticks to come through the position filter.
const max_delay = 3
type Delay = Int where 0 <= it <= max_delay

// For how many more ticks the latest hold-up may show.
pub type HoldUp { pub readonly ticks_left: Delay = 0 }

pub fn HoldUp.new() -> HoldUp { HoldUp {} }

pub fn HoldUp.report(edit self) { @ticks_left = max_delay }

// Counts a tick, and returns whether a hold-up may show in it.
pub fn HoldUp.tick(edit self) -> Bool {
  if @ticks_left == 0 { return false }
  @ticks_left -= 1
  true
}

// This is for a coasting slider. A glide compares the position with the one that it expected.
pub fn shows_hold_up(previous: Position?, position: Position) -> Bool {
  previous is some(from) and (position - from).abs() > jitter
}
