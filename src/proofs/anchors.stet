// Why a hand's movement from a slider's anchor starts a gesture, and standing still doesn't. None
// of this runs.

import ../channel { Channel, Response }
import ../settings { Settings }
import ../spec/rules { gives_back, obeys_touch, records_every_hand, watches_coast }
import ../units { Position, Reading }

// What the driver knows once a slider has stood at this place for this many ticks since its power.
pub spec fn is_seen_to_stop(channel: Channel, place: Position, ticks: Int) -> Bool {
  if channel.recorder.is_recording() or (channel.servo.power != 0) != (ticks == 0) { return false }
  if ticks == 0 { return true }

  coast = channel.hand.coast
  is_there(channel.position, place)
    and (not channel.hand.has_slider() or channel.servo.is_idle())
    and is_anchored_at(channel, place)
    and (coast.is_over
      or (is_there(coast.newer, place)
        and if coast.older is none {
          ticks == 32 - coast.ticks_to_skip
        } else {
          is_there(coast.older, place) and ticks == 64 - coast.ticks_to_skip
        }))
}

pub proof fn sees_stop(
  before: Channel,
  after: Channel,
  response: Response,
  may_show_hold_up: Bool,
  place: Position,
  ticks: Size,
) {
  require is_seen_to_stop(before, place, ticks)
  require obeys_touch(after, response, false), watches_coast(before, after, may_show_hold_up)
  require records_every_hand(before, after, response)
  claim if after.servo.power == 0 and is_there(after.position, place) {
    is_seen_to_stop(after, place, ticks + 1)
  }
}

// Whether the driver is watching for a hand to move a slider from this place, and will be for this
// many more ticks even with no touch.
pub spec fn is_left_at(channel: Channel, place: Position, ticks: Int) -> Bool {
  anchor = channel.hand.anchor
  not channel.recorder.is_recording()
    and channel.servo.power == 0
    and channel.position is not none
    and channel.hand.coast.is_over
    and is_there(anchor.position, place)
    and (is_there(anchor.next, place) or anchor.ticks_left >= ticks)
    and (not channel.hand.has_slider() or channel.servo.is_idle())
}

pub proof fn keeps_watching(
  before: Channel,
  after: Channel,
  reading: Reading,
  settings: Settings,
  response: Response,
  may_show_hold_up: Bool,
  place: Position,
  ticks: Int,
) {
  require is_left_at(before, place, ticks), 1 < ticks <= 900, after.position is not none
  require obeys_touch(after, response, false), watches_coast(before, after, may_show_hold_up)
  require records_every_hand(before, after, response), gives_back(before, after, reading, settings)

  spec is_let_go = before.hand.has_slider() and not after.hand.has_slider()
  spec left = if after.hand.is_touching { 900 } else { ticks - 1 }
  claim if response.hand_edit?.kind != :start and not is_let_go {
    after.position is some(position)
      and (position - place).abs() <= 12
      and (after.servo.power != 0 or is_left_at(after, place, left))
  }
}

// Whether the anchor will be at this place, if the slider has been there for this many ticks.
pub spec fn is_renewed_in_time(channel: Channel, place: Position, ticks: Int) -> Bool {
  anchor = channel.hand.anchor
  is_anchored_at(channel, place)
    or ticks + anchor.ticks_left <= if is_there(anchor.next, place) { 1800 } else { 900 }
}

pub spec fn is_anchored_at(channel: Channel, place: Position) -> Bool {
  is_there(channel.hand.anchor.position, place) and is_there(channel.hand.anchor.next, place)
}

pub spec fn is_there(position: Position?, place: Position) -> Bool {
  position is some(counts) and (counts - place).abs() <= 4
}
