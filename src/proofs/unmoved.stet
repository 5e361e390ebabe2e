// Why a pass writes nothing for a slider that only the motor moves. None of this runs.

import ../channel { Channel, Response }
import ../spec/rules { plays_stored_mix, records_every_hand }
import ../units { Position, Reading }
import ./anchors { is_anchored_at, is_there }

// Whether nothing shows that a hand has moved a slider from this place, in this pass. Either it has
// no gesture and none is due, or it hasn't left where the pass found it.
pub spec fn is_unmoved(channel: Channel, place: Position) -> Bool {
  watch = channel.automation?.watch else return true
  is_quiet = not channel.recorder.is_recording()
    and (channel.position is none or is_anchored_at(channel, place))
  is_quiet or match watch {
    :starting | :running_on(_) => true
    :standing_at(start) => is_there(start, place)
    :disturbed => false
  }
}

pub proof fn stays_unmoved(
  before: Channel,
  after: Channel,
  reading: Reading,
  response: Response,
  is_advancing: Bool,
  from: Position,
  to: Position,
) {
  require is_unmoved(before, from), before.position is none or after.position is not none
  require to == from or before.servo.power != 0 or not before.hand.coast.is_over
  require after.position is none or is_there(after.position, to), not after.hand.is_touching
  require records_every_hand(before, after, response)
  require plays_stored_mix(before, after, is_advancing, reading)
  claim is_unmoved(after, to)
}
