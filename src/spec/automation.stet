// What the claims say of one slider's pass. None of this runs.

part of automation

pub spec fn Automation.is_writing(self) -> Bool { @phase is :writing(_) }

pub spec fn Automation.is_keeping(self) -> Bool { @phase is :keeping }

pub spec fn Automation.is_following(self) -> Bool { @phase is :following }

pub spec fn Automation.is_stopped(self) -> Bool {
  @draft.points().is_empty() and @phase is :following | :out_of_room
}

// When the hold began, if it's one that may yet write, and otherwise the playhead.
pub spec fn Automation.taken_at(self) -> Int {
  if @phase is :held(takeover) { takeover.join.time } else { @mix.time }
}

pub spec fn Automation.was_touched(self) -> Bool {
  @phase is :held(takeover) and takeover.is_touched
}

// Each position on the line that's being written, or none in a stretch's first tick.
pub spec fn Automation.stroke(self) -> [Point] { @phase.stroke() }

spec fn Phase.stroke(self) -> [Point] {
  if self is :writing(recorder) { recorder.stroke } else { [] }
}

// Whether a pass can be in this phase, with these points written by this time.
spec fn Phase.is_at(
  self,
  targets: [Target],
  points: [Written],
  time: Int,
  return_time: Int,
) -> Bool {
  if points.size == 0 {
    return match self {
      :following | :out_of_room => true
      :held(takeover) => takeover.join.time <= time and is_taken_from(targets, takeover.join)
      :writing(_) | :keeping => false
    }
  }

  if points.size < 3 { return false }
  (corner, latest) = (points[points.size - 3].target, points[points.size - 2].target)
  latest.time <= time
    and points[points.size - 1].target.time == latest.time + return_time
    and match self {
      :following | :out_of_room => true
      :held(takeover) => latest.time <= takeover.join.time <= time
        and takeover.join.position == drafted_level(targets, points, takeover.join.time)
      :keeping => latest.time == time
      :writing(recorder) => latest.time == time
        and (recorder.stroke.is_empty()
          or (recorder.stroke[0] == point_at(corner)
            and recorder.stroke.last() == point_at(latest)))
    }
}
