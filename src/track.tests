fn track_of(targets: [(Int, Int)]) -> Track {
  var track = Track()
  for (time, position) in targets { track.add(Target { time, position }, 0) }
  track
}

test "a track waits at its first target, ramps to the next and stays at its last" {
  var track = track_of([(100, 1000), (200, 2000)])
  expect track.goal(1) == Goal { now: 1000, ahead: 1000 }
  expect track.goal(150) == Goal { now: 1500, ahead: 1820 }
  expect track.goal(900) == Goal { now: 2000, ahead: 2000 }

  track.clear()
  expect track.goal(901) is none
}

test "a target that's no later than the one before is refused, and changes nothing" {
  time = each(99, 100)
  var track = track_of([(100, 1000)])
  expect track.add(Target { time, position: 5 }, 500) fails OutOfOrder { latest: 100, .. }
  expect track == track_of([(100, 1000)])
}

test "after the mix has run out, the next ramp starts when it's added" {
  var track = track_of([(10, 0)])
  track.add(Target { time: 1100, position: 1000 }, 1000)
  expect track.goal(1001)?.now == 10
}

test "a late target takes effect at once" {
  var track = track_of([(10, 0)])
  for time in 11..500 { track.add(Target { time, position: time }, 1000) }
  expect track.targets.size == 1
  expect track.goal(1001)?.now == 499
}

test "the longest ramp doesn't overflow" {
  var track = track_of([(0, 4095), (1 << 48, 0)])
  expect track.goal(1 << 47)?.now == 2048
}

test "a track that's fed as it plays forgets the targets that have passed" {
  var track = Track()
  for now in 0..3000 {
    track.add(Target { time: now + 50, position: now + 50 }, now)
    expect track.goal(now + 1)?.now == max(now + 1, 50)
    expect track.targets.size <= 102
  }
}

// The plain version searches the whole list, and works in floats.
fn plain_position(targets: [(Int, Int)], time: Int) -> F64 {
  next = targets.find_where(target => target.0 > time) else return F64(targets[targets.size - 1].1)
  if next == 0 { return F64(targets[0].1) }
  (from, to) = (targets[next - 1], targets[next])
  share = F64(time - from.0) / F64(to.0 - from.0)
  F64(from.1) * (1.0 - share) + F64(to.1) * share
}

type Gap = Int where 1 <= it <= 40

test "a track agrees with the plain version" (first: Position, steps: List<(Gap, Position)>) {
  var targets: List<(Int, Int)> = [(5, first)], end = 5
  for (gap, position) in steps {
    end += gap
    targets.push((end, position))
  }

  var track = track_of(targets)
  for now in 0..end + 2 {
    goal = track.goal(now) else panic("the track has targets")
    expect (F64(goal.now) - plain_position(targets, now)).abs() < 1.0
    expect (F64(goal.ahead) - plain_position(targets, now + 32)).abs() < 1.0
  }
}
