// All that the driver does for one slider.

import ./hand { Hand }
import ./sensors { PositionFilter }
import ./servo { Servo }
import ./settings { Settings }
import ./track { Track }
import ./units { Position, Power, Reading, Tick }

// What comes of one tick, for one slider.
pub data Response {
  power: Power = 0,  // For the motor, until the next tick.
}

pub type Channel {
  pub track: Track = Track(),
  filter: PositionFilter = PositionFilter(),
  pub readonly position: Position? = none,
  pub readonly hand: Hand = Hand(),
  pub readonly servo: Servo = Servo(),
}

pub fn Channel.new() -> Channel { Channel {} }

pub fn Channel.tick(edit self, now: Tick, reading: Reading, settings: Settings) -> Response {
  goal = @track.goal(now)
  @position = @filter.add(reading.position)
  @hand.sense_touch(reading.capacitance, @position else reading.position, settings)
  position = @position else return Response {}

  _ = @hand.sense_movement(position, @servo.power)
  if goal is some(wanted) and not @hand.has_slider() {
    if @servo.follow(wanted, position, settings) is some(resistance) {
      @hand.yield_to_resistance(resistance.earlier)
    }
  } else {
    @servo.rest(position)
  }

  Response { power: @servo.power }
}
