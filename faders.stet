// A driver for sixteen motorized sliders. Stream it timed targets, or load a mix and play that, and
// call `tick` every millisecond.

pub module

must only panic explicitly

part src/spec/driver

import ./src/automation { Automation }
import ./src/channel { Channel }
import ./src/friction
import ./src/hold_up { HoldUp }
import ./src/recorder
import ./src/retime { RateChange }
import ./src/settings
import ./src/spec/mix { is_extended, is_in_order, is_on_mix, is_too_early }
import ./src/spec/rules { keeps_rules }
import ./src/stored { check_order }
import ./src/track
import ./src/units { last_tick }

pub const slider_count = units.slider_count
pub const max_position = units.max_position

pub type EditKind = recorder.EditKind
pub type FrameRate = retime.FrameRate
pub type Friction = friction.Friction
pub type HandEdit = recorder.HandEdit
pub type Mode = automation.Mode
pub type OutOfOrder = track.OutOfOrder
pub type Position = units.Position
pub type Power = units.Power
pub type Reading = units.Reading
pub type Response = channel.Response
pub type ReturnTime = settings.ReturnTime
pub type Settings = settings.Settings
pub type SliderIndex = units.SliderIndex
pub type Speed = units.Speed
pub type Target = track.Target
pub type Tick = units.Tick
pub type Tolerance = settings.Tolerance

// Why a call changed nothing.
pub type Refusal = playing | empty_mix | nothing_to_undo | past_end_of_time

pub Refusal is Shown {
  fn text(self) -> Text {
    match self {
      :playing => "that can't be done while playing"
      :empty_mix => "a mix needs at least one target"
      :nothing_to_undo => "there's no pass to undo"
      :past_end_of_time => "a target or the playhead would go past the end of time"
    }
  }
}

pub type Driver {
  pub readonly settings: Settings,
  pub readonly now: Tick = 0,       // How many ticks there have been.
  pub readonly playhead: Tick = 0,  // The time in the scene, which stored mixes go by.
  pub readonly is_playing: Bool = false,
  hold_up: HoldUp = HoldUp(),
  channels: [Channel; slider_count],
}
  claim every method { @now >= old @now and @settings == old @settings }
  claim every channel in @channels { channel.is_at(@now) }
  claim every channel in @channels { channel.is_in_step(@playhead, @is_playing, @settings) }

pub fn Driver.new(chosen: Settings = Settings {}) -> Driver {
  claim result.settings == chosen and result.now == 0
  claim result.playhead == 0 and not result.is_playing
  claim every slider in 0..slider_count {
    result.stored_mix(slider) is none and result.mode(slider) == :read
  }

  claim every slider in 0..slider_count { result.targets(slider).is_empty() }

  Driver { settings: chosen, channels: [Channel(); slider_count] }
}

// Services every slider. Apply each response's power to its motor at once.
pub fn Driver.tick(edit self, readings: [Reading; slider_count]) -> [Response; slider_count] {
  spec is_advancing = old @is_playing and old @playhead < last_tick
  claim @is_playing == old @is_playing and @playhead == old @playhead + Int(is_advancing)
  claim every slider in 0..slider_count { @has_same_mixes(old self, slider) }
  claim @hold_up.ticks_left == max(old @hold_up.ticks_left - 1, 0)
  claim every slider in 0..slider_count {
    spec before = (old @channels)[slider]
    spec after = @channels[slider]
    keeps_rules(
      before,
      after,
      @now,
      is_advancing,
      old @hold_up.ticks_left > 0,
      readings[slider],
      @settings,
      result[slider],
    )
  }

  claim every slider in 0..slider_count {
    (@stored_mix(slider) is not none or is_on_mix(@targets(slider), @now, @mix_position(slider)))
      and @position(slider) == @channels[slider].position
      and @is_held(slider) == (@channels[slider].hand.hold_left > 0)
  }

  // Each tick has its own time for edits, so a slider's edits have strictly increasing times.
  claim @now == old @now + 1
  claim every response in result {
    if response.hand_edit is some(made) { made.time == old @now }
  }

  claim never allocates
  claim never frees
  claim never panics except [clock_ran_out]
  claim terminates

  @now = Tick.of(@now + 1) else clock_ran_out()
  is_advancing = @is_playing and @playhead < last_tick
  if is_advancing { @playhead += 1 }
  may_show_hold_up = @hold_up.tick()

  var responses = [Response {}; slider_count]
  for slider in 0..slider_count {
    responses[slider] =
      @channels[slider].tick(@now, is_advancing, may_show_hold_up, readings[slider], @settings)
  }

  responses
}

// Adds a target to the end of a slider's streamed mix. This may allocate.
pub fn Driver.add_target(edit self, slider: SliderIndex, target: Target) fails OutOfOrder {
  claim fails == is_too_early((old self).targets(slider), target)
  claim if fails { identical(self, old self) }
  claim if succeeds {
    is_extended((old self).targets(slider), @targets(slider), target, @now)
  }

  claim @differs_only_in_mix(old self, slider)

  @channels[slider].track.add(target, @now)
}

// Drops a slider's streamed mix. Unless it has a stored one, it stays wherever it's left.
pub fn Driver.clear_targets(edit self, slider: SliderIndex) {
  claim @targets(slider).is_empty()
  claim @differs_only_in_mix(old self, slider)

  @channels[slider].track.clear()
}

// Stores a mix for a slider, timed from the scene's start. It overrides any streamed targets.
pub fn Driver.load_mix(edit self, slider: SliderIndex, targets: [Target])
    fails Refusal | OutOfOrder {
  claim fails == (old @is_playing or targets.is_empty() or not is_in_order(targets))
  claim if fails { identical(self, old self) }
  claim if succeeds { @stored_mix(slider) == targets and not @can_undo() }
  claim @differs_only_in_stored_mix(old self, slider)

  if @is_playing { fail Refusal.playing }
  if targets.is_empty() { fail Refusal.empty_mix }
  check_order(targets)
  @channels[slider].automation = Automation(targets, @playhead, @settings)
  @hold_up.report()
  @forfeit_undo()
}

pub fn Driver.unload_mix(edit self, slider: SliderIndex) fails Refusal {
  spec does_nothing = old @is_playing or (old self).stored_mix(slider) is none
  claim fails == old @is_playing
  claim if does_nothing {
    identical(self, old self)
  } else {
    @stored_mix(slider) is none and not @can_undo()
  }

  claim @differs_only_in_stored_mix(old self, slider)

  if @is_playing { fail :playing }
  if @channels[slider].automation is none { return }
  @channels[slider].automation = none
  @forfeit_undo()
}

// What a pass writes is in here once it has stopped.
pub fn Driver.stored_mix(self, slider: SliderIndex) -> [Target]? {
  claim if result is some(targets) { targets.size > 0 and is_in_order(targets) }

  @channels[slider].stored_mix()
}

pub fn Driver.set_mode(edit self, slider: SliderIndex, mode: Mode) fails Refusal {
  claim fails == old @is_playing
  claim if fails { identical(self, old self) } else { @mode(slider) == mode }

  if @is_playing { fail :playing }
  @channels[slider].mode = mode
}

pub fn Driver.mode(self, slider: SliderIndex) -> Mode { @channels[slider].mode }

// Begins a pass, unless one is under way. Each tick then moves the playhead on by a millisecond.
pub fn Driver.play(edit self) {
  claim @is_playing and @playhead == old @playhead and @differs_only_in_automation(old self)
  claim if old @is_playing { identical(self, old self) }
  claim every slider in 0..slider_count {
    @has_same_mixes(old self, slider)
      and (old @is_playing or (@channels[slider].is_stopped() and not @is_out_of_room(slider)))
  }

  claim every channel in @channels { old @is_playing or channel.is_new_pass() }

  if @is_playing { return }

  @is_playing = true
  for edit channel in @channels {
    if edit channel.automation is some(stored) { stored.begin_pass() }
  }
}

// Ends any pass, and puts what it wrote into the mixes. This copies each one that was written.
pub fn Driver.stop(edit self) {
  claim not @is_playing and @playhead == old @playhead and @differs_only_in_automation(old self)
  claim every slider in 0..slider_count {
    @channels[slider].has_kept_pass(old @channels[slider], (old self).has_written())
      and @is_out_of_room(slider) == (old self).is_out_of_room(slider)
  }

  has_written = @has_written()
  @is_playing = false
  @hold_up.report()
  for slider in 0..slider_count {
    // The prover can find these, but each program that imports this would have to wait for it.
    invariant every other in slider..slider_count {
      identical(@channels[other], old @channels[other])
    }

    // This one is kept for importers too.
    invariant every done in 0..slider {
      @channels[done].has_kept_pass(old @channels[done], has_written)
        and @channels[done].is_stopped_from(old @channels[done], @playhead, @settings)
    }

    @channels[slider].end_pass(has_written)
  }
}

// While playing, this ends one pass and begins another.
pub fn Driver.locate(edit self, time: Tick) {
  claim @is_playing == old @is_playing and @playhead == time and @hold_up.ticks_left == 3
  claim @differs_only_in_automation(old self)
  claim every slider in 0..slider_count {
    @channels[slider].has_kept_pass(old @channels[slider], (old self).has_written())
  }

  was_playing = @is_playing
  @stop()
  @playhead = time
  for edit channel in @channels { channel.locate(time) }

  if was_playing { @play() }
  @hold_up.report()
}

// Takes back the latest pass that wrote anything, on all sliders.
pub fn Driver.undo(edit self) fails Refusal {
  claim fails == (old @is_playing or not (old self).can_undo())
  claim if fails { identical(self, old self) } else { not @can_undo() }
  claim @playhead == old @playhead and @differs_only_in_automation(old self)
  claim every slider in 0..slider_count {
    fails
      or @stored_mix(slider) == ((old self).earlier_mix(slider) else (old self).stored_mix(slider))
  }

  if @is_playing { fail :playing }
  if not @channels.any(channel => channel.automation?.earlier is not none) { fail :nothing_to_undo }

  for edit channel in @channels {
    if edit channel.automation is some(stored) { stored.undo() }
  }
}

// Moves every stored mix and the playhead to another frame rate. This copies each mix.
pub fn Driver.retime(edit self, old_rate: FrameRate, new_rate: FrameRate) fails Refusal {
  spec rates = RateChange { old_rate, new_rate }
  claim fails == (old @is_playing or (old self).would_outlast_time(rates))
  claim if fails or old_rate == new_rate {
    identical(self, old self)
  } else {
    @playhead == rates.scale(old @playhead)
      and not @can_undo()
      and every slider in 0..slider_count {
        @channels[slider].has_retimed_mix(old @channels[slider], rates)
      }
  }

  claim @is_playing == old @is_playing and @differs_only_in_automation(old self)
  claim every slider in 0..slider_count {
    @is_out_of_room(slider) == (old self).is_out_of_room(slider)
  }

  if @is_playing { fail :playing }
  if old_rate == new_rate { return }

  change = RateChange { old_rate, new_rate }
  playhead = Tick.of(change.scale(@playhead)) else fail :past_end_of_time
  if not @channels.all(channel => channel.can_retime(change)) { fail :past_end_of_time }

  @playhead = playhead
  @hold_up.report()
  for slider in 0..slider_count {
    // As in `stop`, these spare each program that imports this a long search.
    invariant every other in slider..slider_count {
      identical(@channels[other], old @channels[other])
    }

    // This one is kept for importers too.
    invariant every done in 0..slider {
      @channels[done].has_retimed_mix(old @channels[done], change)
        and @channels[done].is_stopped_from(old @channels[done], @playhead, @settings)
    }

    @channels[slider].retime(change, playhead)
  }
}

// Where a slider is, with spikes filtered out. This is none until the third tick.
pub fn Driver.position(self, slider: SliderIndex) -> Position? { @channels[slider].position }

// Where the mix had a slider in the latest tick, or none if it had no targets.
pub fn Driver.mix_position(self, slider: SliderIndex) -> Position? { @channels[slider].target }

// Whether a hand has the slider, so that its motor is off whatever the mix says.
pub fn Driver.is_held(self, slider: SliderIndex) -> Bool { @channels[slider].hand.has_slider() }

// Whether a slider has run out of room in this pass, or when stopped, in the latest one.
pub fn Driver.is_out_of_room(self, slider: SliderIndex) -> Bool {
  @channels[slider].automation is some(stored) and stored.is_out_of_room()
}

// This is none until the slider has finished a move.
pub fn Driver.learned_friction(self, slider: SliderIndex) -> Friction? {
  @channels[slider].servo.friction
}

fn Driver.forfeit_undo(edit self) {
  claim (@playhead, @is_playing) == (old @playhead, old @is_playing)
  claim @differs_only_in_automation(old self)
  claim every slider in 0..slider_count {
    @stored_mix(slider) == (old self).stored_mix(slider) and @earlier_mix(slider) is none
  }

  for edit channel in @channels { channel.forfeit_undo() }
}

// Whether any slider has written in this pass.
internal fn Driver.has_written(self) -> Bool {
  claim result == any channel in @channels { not channel.written().is_empty() }

  @channels.any(channel => channel.automation is some(stored) and stored.has_written())
}

fn clock_ran_out() -> never { panic("the clock has run for 9,000 years") }
