import ./units { Position }

fn retimed(pairs: [(Int, Int)], old_rate: FrameRate, new_rate: FrameRate) -> List<(Int, Int)> {
  targets = pairs.map(((time, position)) => Target { time, position })
  moved = retime_targets(targets, RateChange { old_rate, new_rate })
  moved.map(target => (Int(target.time), Int(target.position)))
}

test "a time goes to the nearest millisecond, with a half rounding up" (
  time: Tick,
  change: RateChange,
) {
  expect change.scale(time) == time.mul_div(change.old_rate, change.new_rate, :half_up)
}

test "the latest time doesn't overflow at the highest rates" {
  expect RateChange { old_rate: 10_000, new_rate: 1 }.scale(last_tick) == 10_000 * last_tick
  expect RateChange { old_rate: 10_000, new_rate: 10_000 }.scale(last_tick) == last_tick
}

test "a cut whose two targets round to one millisecond stays a cut" {
  expect retimed([(0, 0), (1012, 0), (1013, 4000), (5000, 4000)], 24, 25)
    == [(0, 0), (972, 0), (973, 4000), (4800, 4000)]
}

test "a target is dropped rather than push another off its time" {
  expect retimed([(12, 100), (13, 200), (14, 300), (50, 400)], 24, 25)
    == [(12, 100), (13, 300), (48, 400)]
}

test "a mix that shrinks to nothing keeps its first and last levels" {
  expect retimed([(0, 100), (40, 4000), (80, 300)], 1, 10_000) == [(0, 100), (1, 300)]
}

test "a mix with a target in every millisecond doesn't fall behind" {
  moved = retimed(List.filled_by(2501, at => (at, at)), 24, 25)
  expect moved.size == 2401 and moved.last() == (2400, 2500)
}

test "targets at the end of time can share a millisecond" {
  (change, late) = (RateChange { old_rate: 9999, new_rate: 10_000 }, last_tick - 5656)
  time = change.scale(late)
  expect change.scale(late + 1) == time
  expect retimed([(late, 1), (late + 1, 2)], 9999, 10_000) == [(time, 1), (time + 1, 2)]
}

// The plain version gathers the levels that land on each millisecond.
fn plainly_retimed(pairs: [(Int, Int)], old_rate: Int, new_rate: Int) -> List<(Int, Int)> {
  var landed = Map<Int, List<Int>>(), moved = List<(Int, Int)>()
  for (time, level) in pairs {
    nearest = time.mul_div(old_rate, new_rate, :half_up) else panic("the time is small")
    landed.get_or_insert(nearest, []).push(level)
  }

  for time, levels in landed {
    moved.push((time, levels[0]))
    if levels.size > 1 and not landed.has(time + 1) {
      moved.push((time + 1, levels[levels.size - 1]))
    }
  }

  moved
}

type Small = Int where 1 <= it <= 6

test "a crowded mix agrees with the plain version" (
  steps: List<(Small, Position)>,
  old_rate: Small,
  new_rate: Small,
) {
  var pairs = List<(Int, Int)>(), time = -1
  for (gap, level) in steps {
    time += gap
    pairs.push((time, level))
  }

  expect retimed(pairs, old_rate, new_rate) == plainly_retimed(pairs, old_rate, new_rate)
}
