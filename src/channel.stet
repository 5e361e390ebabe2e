// All that the driver does for one slider.

part spec/channel

import ./automation { Automation, Grip, Mode }
import ./draft { Written }
import ./hand { Hand }
import ./hold_up { shows_hold_up }
import ./recorder { HandEdit, Point, Recorder }
import ./retime { RateChange }
import ./sensors { PositionFilter, is_filtered }
import ./servo { Servo }
import ./settings { Settings }
import ./spec/retime_rules { is_retimed }
import ./spec/rules
import ./spec/stretches { is_spliced }
import ./track { Goal, Target, Track }
import ./units { Position, Power, Reading, Tick, last_tick }

// What comes of one tick, for one slider.
pub data Response {
  power: Power = 0,  // For the motor, until the next tick.
  hand_edit: HandEdit? = none,
}

pub type Channel {
  pub track: Track = Track(),
  pub automation: Automation? = none,  // A stored mix, which overrides the track.
  pub mode: Mode = :read,
  pub readonly filter: PositionFilter = PositionFilter(),
  pub readonly position: Position? = none,
  pub readonly target: Position? = none,
  pub readonly target_ahead: ProofOnly<Position?> = proof_only(none),
  pub readonly hand: Hand = Hand(),
  pub readonly servo: Servo = Servo(),
  pub readonly recorder: Recorder = Recorder(),
}
  claim if @recorder.is_recording() { @servo.power == 0 and @hand.coast.is_over }
  claim if @position is none { @servo.is_idle() and not @recorder.is_recording() }
  claim if @position is none { not @hand.coast.is_over }
  claim is_filtered(@filter.readings, @position)

pub fn Channel.new() -> Channel { Channel {} }

pub fn Channel.tick(
  edit self,
  now: Tick,
  is_advancing: Bool,  // Whether the playhead moves on in this tick.
  may_show_hold_up: Bool,
  reading: Reading,
  settings: Settings,
) -> Response {
  require now > 0
  proved require @is_at(now - 1) and @can_run_pass(is_advancing)
  claim @is_at(now)
  claim never panics
  claim result.power == @servo.power
  claim @stored_mix() == (old self).stored_mix() and @earlier_mix() == (old self).earlier_mix()
  claim rules.uses_inputs(old self, self, reading, now)
  claim rules.obeys_touch(self, result, reading.capacitance >= settings.touch_capacitance)
  claim rules.gives_back(old self, self, reading, settings)
  claim rules.records_every_hand(old self, self, result)
  claim rules.records_only_hands(old self, self, result)
  claim rules.watches_coast(old self, self, may_show_hold_up)
  claim rules.retraces_hand(old self, self, result, now)
  claim rules.plays_stored_mix(old self, self, is_advancing, reading)
  claim rules.writes_only_hands(old self, self, result, is_advancing)
  claim rules.stays_at_rest(old self, self, result, settings.tolerance)
  claim rules.sets_off(old self, self, result, settings.tolerance)
  claim rules.winds_down(old self, self, may_show_hold_up)
  claim rules.is_gentle(old @servo, @servo)
  claim if result.hand_edit is some(made) { made.time == now - 1 }

  // The track keeps up with the clock even while it's overridden, so it never has to catch up.
  streamed = @track.goal(now)

  // Sensing comes first, since it judges the reading by the last tick's power and gesture. The pass
  // then has to see the hand before the motor does, since a slider that's writing is its own goal.
  gesture_from = @sense(reading, may_show_hold_up, settings)
  goal = @run_pass(is_advancing, reading, has_gesture: gesture_from is not none) else streamed
  (@target, @target_ahead) = (goal?.now, proof_only(goal?.ahead))
  prove if @is_writing() {
    @hand.coast.is_over and @target == @position and (@hand.has_slider() or @servo.is_idle())
  }

  position = @position else return Response {}

  if gesture_from is some(from) {
    before = Point { time: now - 1, position: from }
    Response { hand_edit: @record(before, Point { time: now, position }) }
  } else {
    @drive(goal, position, may_show_hold_up, settings)
    Response { power: @servo.power }
  }
}

// Takes in a reading. If this tick is part of a gesture, it returns where the hand came from.
fn Channel.sense(
  edit self,
  reading: Reading,
  may_show_hold_up: Bool,
  settings: Settings,
) -> Position? {
  (previous, is_recording) = (@position, @recorder.is_recording())
  @position = @filter.add(reading.position)

  // A touch changes what counts as a movement, so it's sensed first.
  @hand.sense_touch(reading.capacitance, @position else reading.position, is_recording, settings)
  left_anchor = if @position is some(position) {
    has_hold_up = may_show_hold_up and shows_hold_up(previous, position)
    @hand.sense_movement(position, @servo.power, has_hold_up)
  } else {
    none
  }

  // A gesture starts from the anchor that a hand has left, and then takes in every position.
  if is_recording { previous } else { left_anchor }
}

// Lets any pass write, and returns where a stored mix has the slider, or none if there isn't one.
// It's inline because the call would slow a tick by some 5%.
inline fn Channel.run_pass(
  edit self,
  is_advancing: Bool,
  reading: Reading,
  has_gesture: Bool,
) -> Goal? {
  proved require @can_run_pass(is_advancing)

  edit stored = @automation else return none
  stored.tick(is_advancing, @mode, Grip {
    position: @position else reading.position,
    is_held: @hand.has_slider(),
    is_touching: @hand.is_touching,
    is_in_control: has_gesture or (@hand.is_touching and @hand.coast.is_over),
    is_moving: @hand.is_moving,
  })
}

// Spends a tick of a gesture with the motor off. The gesture ends once the hand has let go.
fn Channel.record(edit self, before: Point, point: Point) -> HandEdit? {
  proved require @servo.power == 0 and @hand.coast.is_over and @position is not none
  proved require @recorder.can_take(before, point)

  @servo.rest(point.position)
  if @hand.has_slider() { @recorder.record(before, point) } else { @recorder.finish(before) }
}

// Powers the slider toward its goal, unless it's held. A pass sees any resistance in the next tick.
fn Channel.drive(
  edit self,
  goal: Goal?,
  position: Position,
  may_show_hold_up: Bool,
  settings: Settings,
) {
  proved require not @recorder.is_recording() and @position == position
  claim if (old @hand).has_slider() or ((old @servo).is_idle() and goal?.now == position) {
    @servo.is_idle() and identical(@hand, old @hand)
  }

  // These make the proof of `tick` quicker, which each program that imports this has to wait for.
  claim @hand.hold_left == old @hand.hold_left
    or (not (old @hand).has_slider() and rules.gives_way(old self, self))

  claim rules.lands(old @servo, @servo, position)
  claim if goal?.now == goal?.ahead and not may_show_hold_up {
    rules.nears_rest(old @servo, @servo, position)
  }

  if goal is some(wanted) and not @hand.has_slider() {
    if @servo.follow(wanted, position, settings, may_show_hold_up) is some(resistance) {
      @hand.yield_to_resistance(resistance.earlier)
    }
  } else {
    @servo.rest(position)
  }
}

pub fn Channel.stored_mix(self) -> [Target]? {
  stored = try @automation
  stored.mix.targets[..]
}

pub fn Channel.end_pass(edit self, has_any_written: Bool) {
  proved require has_any_written or @written().is_empty()
  claim @has_kept_pass(old self, has_any_written) and @is_stopped()
  claim every settings: Settings {
    every playhead: Tick {
      if (old self).is_in_step(playhead, true, settings) {
        @is_stopped_from(old self, playhead, settings)
      }
    }
  }

  if edit @automation is some(stored) { stored.end_pass(has_any_written) }
}

pub fn Channel.locate(edit self, time: Tick) {
  proved require @is_stopped()
  claim @stored_mix() == (old self).stored_mix() and @earlier_mix() == (old self).earlier_mix()
  claim @differs_only_in_automation(old self)
  claim every settings: Settings {
    every playhead: Tick {
      if (old self).is_in_step(playhead, false, settings) { @is_in_step(time, false, settings) }
    }
  }

  if edit @automation is some(stored) { stored.locate(time) }
}

pub fn Channel.can_retime(self, change: RateChange) -> Bool {
  claim result == not @would_outlast_time(change)

  if @automation is some(stored) { change.fits(stored.mix.targets) } else { true }
}

pub fn Channel.retime(edit self, change: RateChange, playhead: Tick) {
  proved require @is_stopped() and @can_retime(change)
  claim @has_retimed_mix(old self, change)

  if edit @automation is some(stored) { stored.retime(change, playhead) }
}

pub fn Channel.forfeit_undo(edit self) {
  claim @stored_mix() == (old self).stored_mix() and @earlier_mix() is none

  if edit @automation is some(stored) { stored.forfeit_undo() }
}
