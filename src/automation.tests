import random
import ./track { position_at }

// What the plain version expects of one millisecond of the mix.
data Level { position: Int, slack: Int }

fn level_of(targets: [Target], time: Int) -> Int {
  next =
    targets.find_where(target => target.time > time) else return targets[targets.size - 1].position

  if next == 0 { return targets[0].position }
  (from, to) = (targets[next - 1], targets[next])
  from.position + (to.position - from.position) * (time - from.time) / (to.time - from.time)
}

// A line that's cut short ends on a whole count, so it may move by one.
fn draw_line(edit levels: List<Level>, from: Target, to: Target) {
  for time in from.time + 1..=to.time {
    levels[time] = Level { position: level_of([from, to], time), slack: 1 }
  }
}

// The plain version keeps a level for every millisecond, and writes straight into those.
fn plain_pass(targets: [Target], start: Int, grips: [Grip], mode: Mode, wait: Int) -> List<Level> {
  var levels = List.filled_by(600, time => Level { position: level_of(targets, time), slack: 1 })
  var taken_at = start, was_touched = false, is_writing = false, is_disturbed = false
  var left: Target? = none  // Where a hand last left the slider.
  var was_held = false, is_kept = false
  for at, grip in grips {
    var here = Target { time: start + at + 1, position: grip.position }
    if grip.is_touching and not was_touched { taken_at = here.time - 1 }
    was_touched = grip.is_held and (was_touched or grip.is_touching)
    is_disturbed = is_disturbed or grip.is_touching or (grip.position - grips[0].position).abs() > 8
    if not is_writing and mode != :read and grip.is_held and grip.is_in_control and is_disturbed {
      draw_line(edit levels, Target { time: taken_at, position: levels[taken_at].position }, here)
      is_writing = true
    }

    // Resistance takes back a return, and the level is kept until a hand is in control again.
    is_resisted = grip.is_held and not (was_held or grip.is_touching or grip.is_in_control)
    if not is_writing and is_resisted and left is some(from) and here.time <= from.time + wait {
      draw_line(edit levels, from, Target { ..from, time: here.time })
      (is_writing, is_kept) = (true, true)
    }

    was_held = grip.is_held
    if not grip.is_held { taken_at = here.time }
    if not is_writing { continue }

    is_kept = is_kept and not grip.is_in_control
    if is_kept and left is some(from) { here.position = from.position }
    left = here
    levels[here.time] = Level { position: here.position, slack: if is_kept { 0 } else { 8 } }
    if at == grips.size - 1 or (mode == :touch and not grip.is_held) {
      end = Target { time: here.time + wait, position: level_of(targets, here.time + wait) }
      draw_line(edit levels, here, end)
      (is_writing, is_kept) = (false, false)
    }
  }

  levels
}

// Holds, touches and gaps of every length down to one tick, at any speed.
fn draw_grips(edit rng: random.Rng) -> List<Grip> {
  var grips = List<Grip>(), position = 2000
  while grips.size < 300 {
    (is_held, is_touching, is_in_control) = (rng.chance(0.6), rng.chance(0.5), rng.chance(0.5))
    reach = [0, 5, 500][rng.below(3)]
    for _ in 0..1 + rng.below([1, 5, 60][rng.below(3)]) {
      position = (position + rng.below(2 * reach + 1) - reach).clamp(0, 4095)
      grips.push(Grip {
        position,
        is_held,
        is_touching: is_held and is_touching,
        is_in_control,
        is_moving: false,
      })
    }
  }

  grips
}

fn draw_mix(edit rng: random.Rng) -> List<Target> {
  var targets = List<Target>(), time = rng.below(200)
  for _ in 0..1 + rng.below(12) {
    targets.push(Target { time, position: rng.below(4096) })
    time += 1 + rng.below([2, 300][rng.below(2)])
  }

  targets
}

test "a pass agrees with the plain version" (seed: Int, mode: Mode) {
  var rng = random.new(seed)
  (targets, grips) = (draw_mix(edit rng), draw_grips(edit rng))
  (start, return_time) = (rng.below(100), 1 + rng.below([1, 5, 100][rng.below(3)]))
  var automation = Automation(targets, start, Settings { return_time })
  for grip in grips { _ = automation.tick(is_advancing: true, mode, grip) }
  automation.end_pass(has_any_written: true)

  for time, expected in plain_pass(targets, start, grips, mode, return_time) {
    expect (level_of(automation.mix.targets, time) - expected.position).abs() <= expected.slack
  }

  automation.undo()
  expect automation.mix.targets == targets
}

test "a finger that comes during a jam is joined to the mix where it touched" {
  targets = [Target { time: 0, position: 0 }, Target { time: 1000, position: 1000 }]
  var automation = Automation(targets, 100, Settings {})
  for time in 101..=500 {
    grip = Grip {
      position: 100,
      is_held: true,
      is_touching: time > 400,
      is_in_control: time > 450,
      is_moving: false,
    }

    _ = automation.tick(is_advancing: true, :touch, grip)
  }

  automation.end_pass(has_any_written: true)
  expect automation.mix.targets[1..3]
    == [Target { time: 400, position: 400 }, Target { time: 451, position: 100 }]
}
