// One slider's stored mix, and what a pass writes into it. A tick only writes to the draft, and the
// mix itself isn't changed until the pass ends.

part spec/automation

import ./draft { Draft, Written, splice }
import ./pass_watch { PassWatch }
import ./recorder { Point, Recorder, is_straight }
import ./retime { RateChange, retime_targets }
import ./settings { Settings }
import ./spec/mix { is_in_order }
import ./spec/pass_rules {
  keeps_pass, plays_mix, watches_pass, writes_by_mode, writes_only_for_hand,
}
import ./spec/stretches { drafted_level, is_draft_of, is_taken_from }
import ./stored { StoredMix }
import ./track { Goal, Target, lead_ticks }
import ./units { Position, Tick, last_tick }

// Read never writes. Touch writes until the hold ends, and latch until the pass does.
pub type Mode = read | touch | latch

// What's known of the hand in one tick.
pub data Grip {
  position: Position,
  is_held: Bool,
  is_touching: Bool,
  // Whether it's surely a hand, and not a jam or the motor, that put it there.
  is_in_control: Bool,
  is_moving: Bool,  // Whether the slider is going fast enough to run on.
}

fn Grip.is_resisting(self) -> Bool { @is_held and not @is_touching and not @is_in_control }

// Where the mix was when a hold began, in case that hold comes to write.
data Takeover { join: Target, is_touched: Bool }

// What a slider is doing in a pass. `Phase.advance` has every change that a hand can make to it.
type Phase =
  | following          // No hand has it, and it follows the mix or a return.
  | held(Takeover)     // It's held, and may yet begin a stretch.
  | writing(Recorder)  // Each position is written.
  | keeping            // A hand resists a return, so the mix keeps the level that it began from.
  | out_of_room        // It writes no more in this pass.

// What a tick writes into the draft. A slider that only resists has been pressed into the hand by
// the motor, so `same_level` leaves its position out.
type Write = new_stretch(join: Target) | position(is_bend: Bool) | same_level

pub type Automation {
  pub readonly mix: StoredMix,
  pub readonly draft: Draft,
  pub readonly earlier: StoredMix? = none,  // What an undo would bring back.
  pub readonly watch: PassWatch = :starting,
  phase: Phase = :following,
}
  claim is_draft_of(@mix.targets, @draft.points())
  claim @phase.is_at(@mix.targets, @draft.points(), @mix.time, @mix.return_time)
  claim if @earlier is some(earlier) { earlier.return_time == @mix.return_time }

pub fn Automation.new(take targets: List<Target>, time: Tick, settings: Settings) -> Automation {
  proved require targets.size > 0 and is_in_order(targets)
  claim result.mix.targets == targets and result.earlier is none

  Automation { mix: StoredMix(targets, time, settings.return_time), draft: Draft(settings.room) }
}

// Returns where the slider should be, after moving on by a millisecond if the playhead has.
pub fn Automation.tick(edit self, is_advancing: Bool, mode: Mode, grip: Grip) -> Goal {
  proved require if is_advancing { @mix.time < last_tick } else { not @is_writing() }
  claim never panics
  claim plays_mix(old self, self, is_advancing, result.now, result.ahead)
  claim if is_advancing { watches_pass(old @watch, @watch, grip) }
  claim writes_by_mode(old self, self, is_advancing, mode, grip)
  claim writes_only_for_hand(old self, self, is_advancing, mode, grip)
  claim if @is_writing() {
    result.now == grip.position and result.ahead == grip.position
  }

  before = Target { time: @mix.time, position: @level() }
  if not is_advancing { return Goal { now: before.position, ahead: before.position } }

  is_returning = @draft.return_level(before.time) is not none
  @mix.advance()
  @watch.observe(grip)
  here = Target { time: @mix.time, position: grip.position }
  if @phase.advance(before, here, is_returning, mode, grip, @watch) is some(write) {
    has_room = @mix.return_end() is some(end) and write.apply(edit @draft, here, end)
    if not has_room { @phase = :out_of_room }
  }

  // There's no return yet to look ahead to, so a latched slider rests wherever it's left.
  if @phase is :writing(_) { return Goal { now: grip.position, ahead: grip.position } }
  Goal { now: @level(), ahead: @level_ahead() }
}

// Moves to the phase that the hand calls for, and returns what has to be written, if anything.
fn Phase.advance(
  edit self,
  before: Target,  // Where the mix was in the last tick.
  here: Target,    // Where the slider is in this one.
  is_returning: Bool,
  mode: Mode,
  grip: Grip,
  watch: PassWatch,
) -> Write? {
  proved require before.time < here.time
  proved require if self is :writing(recorder) {
    recorder.can_take(point_at(before), point_at(here))
  }

  // The recorder may be gone by the end, and it's slow to prove this again without it.
  claim if result == :position(is_bend: false) {
    is_straight((old self).stroke() + [point_at(here)])
  }

  // A hand that's in control again resumes writing, from the level that was kept.
  if self is :keeping and grip.is_in_control { self = :writing(Recorder()) }

  match edit self {
    :following if not grip.is_held => none
    :held(_) if not grip.is_held => {
      self = :following
      none
    }
    // Resistance takes back a return.
    :following if is_returning and grip.is_resisting() => {
      self = :keeping
      :same_level
    }
    :following | :held(_) if mode != :read and grip.is_in_control and watch is :disturbed => {
      join = @takeover(before, grip).join
      self = :writing(Recorder())
      :new_stretch(join)
    }
    :following | :held(_) => {
      self = :held(@takeover(before, grip))
      none
    }
    :writing(recorder) => {
      is_bend = recorder.record(point_at(before), point_at(here)) is not none
      if mode != :latch and not grip.is_held { self = :following }
      :position(is_bend)
    }
    :keeping => {
      if not grip.is_held { self = :following }
      :same_level
    }
    :out_of_room => none
  }
}

// A hold with no touch may be a jam, so a finger that comes during one takes the slider afresh.
fn Phase.takeover(self, before: Target, grip: Grip) -> Takeover {
  if self is :held(takeover) and (takeover.is_touched or not grip.is_touching) { return takeover }
  Takeover { join: before, is_touched: grip.is_touching }
}

fn point_at(target: Target) -> Point { Point { time: target.time, position: target.position } }

// Returns false, and writes nothing, if there's no room.
fn Write.apply(self, edit draft: Draft, here: Target, return_end: Target) -> Bool {
  proved require self is :new_stretch(_) or draft.points().size > 0

  match self {
    :new_stretch(join) => draft.begin(join, here, return_end)
    :position(is_bend) => draft.extend(is_bend, here, return_end)
    :same_level => draft.keep_level(here.time, return_end)
  }
}

// The mix at the playhead, as this pass has left it so far.
fn Automation.level(self) -> Position {
  claim result == drafted_level(@mix.targets, @draft.points(), @mix.time)

  @draft.return_level(@mix.time) else @mix.level()
}

fn Automation.level_ahead(self) -> Position {
  @draft.return_level(@mix.time + lead_ticks) else @mix.level_ahead()
}

pub fn Automation.locate(edit self, time: Tick) {
  proved require @is_stopped()

  @mix.locate(time)
}

pub fn Automation.retime(edit self, change: RateChange, playhead: Tick) {
  proved require @is_stopped() and change.fits(@mix.targets)

  @forfeit_undo()
  @mix = StoredMix(retime_targets(@mix.targets, change), playhead, @mix.return_time)
}

pub fn Automation.begin_pass(edit self) { (@watch, @phase) = (:starting, :following) }

pub fn Automation.has_written(self) -> Bool { not @draft.points().is_empty() }

pub fn Automation.is_out_of_room(self) -> Bool { @phase is :out_of_room }

// If only other sliders wrote in this pass, an undo will leave this one alone.
pub fn Automation.end_pass(edit self, has_any_written: Bool) {
  proved require has_any_written or not @has_written()
  claim keeps_pass(old self, self, has_any_written)

  if not @is_out_of_room() { @phase = :following }
  if has_any_written { @forfeit_undo() }
  if not @has_written() { return }

  spliced = StoredMix(splice(@mix.targets, @draft.points()), @mix.time, @mix.return_time)
  @earlier = replace(edit @mix, spliced)
  @draft.clear()
}

pub fn Automation.undo(edit self) {
  proved require @is_stopped()

  var earlier = @earlier.take() else return
  earlier.locate(@mix.time)
  @mix = earlier
}

pub fn Automation.forfeit_undo(edit self) { @earlier = none }
