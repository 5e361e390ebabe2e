// One slider's stored mix, and what a pass writes into it. A tick only writes to the draft, and the
// mix itself isn't changed until the pass ends.

import ./draft { Draft, splice }
import ./recorder { Point, Recorder }
import ./settings { Settings }
import ./stored { StoredMix }
import ./track { Goal, Target, lead_ticks }
import ./units { Position, Tick, last_tick }

// Read never writes. Touch writes until the hold ends, and latch until the pass does.
pub type Mode = read | touch | latch

// What's known of the hand in one tick.
pub data Grip {
  position: Position,
  is_held: Bool,
  is_touching: Bool,
  // Whether it's surely a hand, and not a jam or the motor, that put it there.
  is_in_control: Bool,
}

// Where the mix was when a hold began, in case that hold comes to write.
data Takeover { join: Target, is_touched: Bool }

type Phase = following | held(Takeover) | writing(Recorder) | out_of_room

pub type Automation {
  pub readonly mix: StoredMix,
  pub readonly draft: Draft,
  pub readonly earlier: StoredMix? = none,  // What an undo would bring back.
  phase: Phase = :following,
}

pub fn Automation.new(take targets: List<Target>, time: Tick, settings: Settings) -> Automation {
  Automation { mix: StoredMix(targets, time, settings.return_time), draft: Draft(settings.room) }
}

pub fn Automation.locate(edit self, time: Tick) { @mix.locate(time) }

pub fn Automation.begin_pass(edit self) { @phase = :following }

pub fn Automation.has_written(self) -> Bool { not @draft.points().is_empty() }

pub fn Automation.is_out_of_room(self) -> Bool { @phase is :out_of_room }

// Ends a pass in which some slider wrote. If this one didn't, an undo will leave it alone.
pub fn Automation.keep_pass(edit self) {
  @forfeit_undo()
  if not @has_written() { return }

  spliced = StoredMix(splice(@mix.targets, @draft.points()), @mix.time, @mix.return_time)
  @earlier = replace(edit @mix, spliced)
  @draft.clear()
}

pub fn Automation.undo(edit self) {
  var earlier = @earlier.take() else return
  earlier.locate(@mix.time)
  @mix = earlier
}

pub fn Automation.forfeit_undo(edit self) { @earlier = none }

// Returns where the slider should be, after moving on by a millisecond if the playhead has.
pub fn Automation.tick(edit self, is_playing: Bool, mode: Mode, grip: Grip) -> Goal {
  proved require not is_playing or @mix.time < last_tick

  before = Target { time: @mix.time, position: @level() }
  if not is_playing { return Goal { now: before.position, ahead: before.position } }

  @mix.advance()
  if mode != :read { @write(before, grip, mode) }

  // There's no return yet to look ahead to, so a latched slider rests wherever it's left.
  if @phase is :writing(_) { return Goal { now: grip.position, ahead: grip.position } }

  Goal { now: @level(), ahead: @draft.return_level(@mix.time + lead_ticks) else @mix.level_ahead() }
}

// The mix at the playhead, as this pass has left it so far.
fn Automation.level(self) -> Position { @draft.return_level(@mix.time) else @mix.level() }

fn Automation.write(edit self, before: Target, grip: Grip, mode: Mode) {
  @phase.notice_hold(before, grip)
  here = Target { time: @mix.time, position: grip.position }
  match edit @phase {
    :following | :out_of_room => {}
    :held(takeover) => if grip.is_in_control {
      has_room = @mix.return_end() is some(end) and @draft.begin(takeover.join, here, end)
      @phase = if has_room { :writing(Recorder()) } else { :out_of_room }
    }
    :writing(recorder) => {
      is_bend = recorder.record(point_at(before), point_at(here)) is not none
      has_room = @mix.return_end() is some(end) and @draft.extend(is_bend, here, end)
      if not has_room {
        @phase = :out_of_room
      } else if mode == :touch and not grip.is_held {
        @phase = :following
      }
    }
  }
}

// A hold with no touch may be a jam, so a finger that comes during one takes the slider afresh.
fn Phase.notice_hold(edit self, before: Target, grip: Grip) {
  is_new = match self {
    :following => true
    :held(takeover) => grip.is_touching and not takeover.is_touched
    :writing(_) | :out_of_room => return
  }

  if not grip.is_held {
    self = :following
  } else if is_new {
    self = :held(Takeover { join: before, is_touched: grip.is_touching })
  }
}

fn point_at(target: Target) -> Point { Point { time: target.time, position: target.position } }
