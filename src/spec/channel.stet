// What the claims say of one slider's channel. None of this runs.

part of channel

// Whether its latest tick could have been at this time.
pub spec fn Channel.is_at(self, time: Int) -> Bool {
  @track.is_at(time)
    and (not @is_writing() or (@servo.is_idle() and @hand.coast.is_over))
    and (not @is_keeping() or (@servo.is_idle() and not @recorder.is_recording()))
    and if @recorder.stroke.last() is some(latest) {
      latest.time == time and @position == latest.position and @hand.has_slider()
    } else {
      true
    }
}

// Whether any stored mix is at the driver's playhead, and has its settings.
pub spec fn Channel.is_in_step(self, playhead: Tick, is_playing: Bool, settings: Settings) -> Bool {
  stored = @automation else return true
  stored.mix.time == playhead
    and (is_playing or stored.is_stopped())
    and stored.mix.return_time == settings.return_time
    and stored.draft.room.size == settings.room
}

// Whether there's time left for a pass that moves on, and nothing under way in one that doesn't.
spec fn Channel.can_run_pass(self, is_advancing: Bool) -> Bool {
  stored = @automation else return true
  if is_advancing {
    stored.mix.time < last_tick
  } else {
    not (stored.is_writing() or stored.is_keeping())
  }
}

pub spec fn Channel.differs_only_in_mix(self, before: Channel) -> Bool {
  identical(self, Channel { ..before, track: @track })
}

pub spec fn Channel.differs_only_in_automation(self, before: Channel) -> Bool {
  identical(self, Channel { ..before, automation: @automation })
}

pub spec fn Channel.is_writing(self) -> Bool { @automation is some(stored) and stored.is_writing() }

pub spec fn Channel.is_keeping(self) -> Bool { @automation is some(stored) and stored.is_keeping() }

pub spec fn Channel.is_stopped(self) -> Bool {
  if @automation is some(stored) { stored.is_stopped() } else { true }
}

pub spec fn Channel.is_new_pass(self) -> Bool {
  if @automation is some(stored) { stored.watch is :starting } else { true }
}

// What it has written in this pass.
pub spec fn Channel.written(self) -> [Written] {
  if @automation is some(stored) { stored.draft.points() } else { [] }
}

pub spec fn Channel.earlier_mix(self) -> [Target]? {
  stored = try @automation
  earlier = try stored.earlier
  earlier.targets[..]
}

// Whether its mix has what it wrote in a pass, and an undo would take back just that pass.
pub spec fn Channel.has_kept_pass(self, before: Channel, has_any_written: Bool) -> Bool {
  if before.written().is_empty() {
    @stored_mix() == before.stored_mix()
      and @earlier_mix() == if has_any_written { none } else { before.earlier_mix() }
  } else {
    before.stored_mix() is some(was)
      and @stored_mix() is some(targets)
      and is_spliced(was, before.written(), targets)
      and targets.size <= was.size + before.written().size
      and @earlier_mix() == was
  }
}

pub spec fn Channel.would_outlast_time(self, change: RateChange) -> Bool {
  targets = @stored_mix() else return false
  any target in targets { change.scale(target.time) > last_tick }
}

// Whether its mix has been moved to the new rate, with nothing left to undo.
pub spec fn Channel.has_retimed_mix(self, before: Channel, change: RateChange) -> Bool {
  @earlier_mix() is none and match (before.stored_mix(), @stored_mix()) {
    (some(was), some(targets)) => is_retimed(was, targets, change)
    (none, none) => true
    else => false
  }
}

// What a stop and a retime have in common. Each changes only a stored mix, and leaves it stopped at
// the playhead.
pub spec fn Channel.is_stopped_from(
  self,
  before: Channel,
  playhead: Tick,
  settings: Settings,
) -> Bool {
  @differs_only_in_automation(before)
    and @is_in_step(playhead, false, settings)
    and @automation?.is_out_of_room() == before.automation?.is_out_of_room()
}
