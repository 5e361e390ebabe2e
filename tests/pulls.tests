// Which pulls of a moving slider are lost in the wait after the motor.

import random
import /simulation { Desk }
import ./scene { full_studio, play_until, targets_of }
import ./studio { Curve, Studio }

const readme: Str = embed "../README.md"

// A pull of 5 mm or more is kept if it takes at least this long.
table safe_ticks(curve: Curve, is_gloved: Bool) -> Int {
  :steady or :smooth | false => 150
  :steady            | true  => 300
  :smooth            | true  => 400
  :slowing           | false => 300
  :slowing           | true  => 750
  :trailing_off      | false => 600
  :trailing_off      | true  => 1100
}

test "README.md gives the limits that are tested" {
  rows = readme.lines().filter(line => line.starts_with("| It ") and line.ends_with(" ms |"))
  expect rows.size == Curve.all.size
  for at, curve in Curve.all {
    (bare, gloved) = (safe_ticks(curve, false), safe_ticks(curve, true))
    expect rows[at].ends_with("| {bare} ms | {gloved.with_commas()} ms |")
  }
}

data Pull { distance: Int, ticks: Int, curve: Curve, is_gloved: Bool, stay: Int = 0 }

// On how many of the sixteen sliders this pull makes no gesture.
fn lost_count(take studio: Studio, pull: Pull) -> Int {
  studio.grab_all(pull.is_gloved)
  studio.pull_all(pull.distance, pull.ticks, pull.curve)
  studio.run(pull.stay)
  studio.edits.count(edits => edits.is_empty())
}

// Every slider has been learned, and is 300 to 700 ms into a fade from 1000 to 4000.
fn fading_studio(seed: Int, ticks: Int) -> Studio {
  var studio = Studio { ..Studio(seed), desk: Desk(seed, 500) }
  studio.send_all(1000)
  studio.run(900)
  studio.send_all(4000, after: ticks)
  studio.run(300 + seed.floor_mod(400))
  studio
}

test "a long pull that slows as it goes is kept, or else is too quick for README.md's limit" {
  var studio = full_studio(1, targets_of([(0, 2000), (3000, 4000)]), :touch)
  play_until(edit studio, 1000)
  pull = Pull { distance: -2500, ticks: 600, curve: :slowing, is_gloved: true, stay: 200 }
  expect lost_count(studio, pull) == 0

  for quick in [
    Pull { ..pull, ticks: 450 },
    Pull { ..pull, distance: -2000, ticks: 150, is_gloved: false },
  ] {
    expect lost_count(studio, quick) == 0 or quick.ticks < safe_ticks(:slowing, quick.is_gloved)
  }
}

test "a glove that keeps pace with a fade isn't noticed, however long it takes" {
  pull = Pull { distance: 1000, ticks: 1000, curve: :steady, is_gloved: true }
  expect lost_count(fading_studio(1, 3000), pull) > 0
}

test "a smooth gloved pull of 18 mm in 400 ms makes an edit, against any fade" (seed: Int) {
  pull = Pull { distance: -737, ticks: 400, curve: :smooth, is_gloved: true }
  expect lost_count(fading_studio(seed, each(1000, 3000, 10_000, 30_000)), pull) == 0
}

test "no more quick gloved pulls of 18 mm are lost than README.md says" {
  set_time_limit(120s)
  var lost = [0, 0]
  fade_ticks = each(6000, 10_000, 15_000)
  for seed in 1..=200 {
    studio = fading_studio(2 * seed, fade_ticks)
    for at, ticks in [250, 300] {
      pull = Pull { distance: -737, ticks, curve: :smooth, is_gloved: true, stay: 300 }
      lost[at] += lost_count(studio, pull)
    }
  }

  expect lost[0] <= 200 * 16 / 30 and lost[1] == 0
}

test "nearly all gloved pulls of 18 mm in 200 ms can be lost" {
  pull = Pull { distance: -737, ticks: 200, curve: :smooth, is_gloved: true, stay: 300 }
  lost = List.filled_by(20, seed => lost_count(fading_studio(20 * seed, 6000), pull))
  expect lost.sum() >= 20 * 16 * 9 / 10
}

// Every slider has been learned, and is on its way up at 3000 counts in this many ticks. It's as
// near this position as there's room for.
fn studio_near(seed: Int, position: Int, fade_ticks: Int) -> Studio {
  var studio = Studio.learned(seed)
  from = min(position, 4095 - 3000 * 500 / fade_ticks)
  studio.send_all(from)
  studio.run(600)
  studio.send_all(4095, after: (4095 - from) * fade_ticks / 3000)
  studio.run(300 + seed.floor_mod(200))
  studio
}

test "a pull of 5 mm or more is kept if it takes as long as README.md says" (seed: Int) {
  var rng = random.new(seed)
  (curve, is_gloved) = (each(Curve.all), each(false, true))
  distance = [205, 205 + rng.below(3800), 4000][rng.below(3)]
  fade_ticks = 1000 + rng.below([5000, 29_000][rng.below(2)])
  ticks = safe_ticks(curve, is_gloved) + rng.below([1, 500][rng.below(2)])

  // A bare finger may go with the fade, too.
  is_upward = not is_gloved and rng.chance(0.5)
  studio = studio_near(seed, if is_upward { 0 } else { distance }, fade_ticks)
  pull = Pull { distance: if is_upward { distance } else { -distance }, ticks, curve, is_gloved }
  expect lost_count(studio, pull) == 0
}
