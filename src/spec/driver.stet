// What the claims in faders.stet and proved.stet say of a driver. The driver calls none of this.

part of faders

pub spec fn Driver.targets(self, slider: SliderIndex) -> [Target] {
  @channels[slider].track.targets
}

// What an undo would give a slider, or none if it would leave it alone.
pub spec fn Driver.earlier_mix(self, slider: SliderIndex) -> [Target]? {
  @channels[slider].earlier_mix()
}

pub spec fn Driver.can_undo(self) -> Bool {
  any slider in 0..slider_count { @earlier_mix(slider) is not none }
}

spec fn Driver.differs_only_in_mix(self, before: Driver, slider: SliderIndex) -> Bool {
  (@now, @playhead, @is_playing) == (before.now, before.playhead, before.is_playing)
    and @hold_up == before.hold_up
    and @channels[slider].differs_only_in_mix(before.channels[slider])
    and every other in 0..slider_count {
      other == slider or identical(@channels[other], before.channels[other])
    }
}

spec fn Driver.would_outlast_time(self, change: RateChange) -> Bool {
  change.scale(@playhead) > last_tick
    or any channel in @channels { channel.would_outlast_time(change) }
}

spec fn Driver.has_same_mixes(self, before: Driver, slider: SliderIndex) -> Bool {
  @stored_mix(slider) == before.stored_mix(slider)
    and @earlier_mix(slider) == before.earlier_mix(slider)
}

spec fn Driver.differs_only_in_automation(self, before: Driver) -> Bool {
  @now == before.now and every slider in 0..slider_count {
    @channels[slider].differs_only_in_automation(before.channels[slider])
  }
}

spec fn Driver.differs_only_in_stored_mix(self, before: Driver, slider: SliderIndex) -> Bool {
  (@playhead, @is_playing) == (before.playhead, before.is_playing)
    and @differs_only_in_automation(before)
    and every other in 0..slider_count {
      other == slider or @stored_mix(other) == before.stored_mix(other)
    }
}

// The rest are for the proofs in proved.stet.
internal spec fn Driver.channel(self, slider: SliderIndex) -> Channel { @channels[slider] }

internal spec fn Driver.hold_up_ticks_left(self) -> Int { @hold_up.ticks_left }

internal fn Driver.is_touched(self, slider: SliderIndex) -> Bool {
  @channels[slider].hand.is_touching
}

internal fn Driver.may_be_moved_by_motor(self, slider: SliderIndex) -> Bool {
  @channels[slider].servo.power != 0 or not @channels[slider].hand.coast.is_over
}
