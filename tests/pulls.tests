// Which pulls of a moving slider are lost in the wait after the motor.

import random
import /simulation { Desk }
import ./scene { full_studio, play_until, targets_of }
import ./studio { Curve, Studio }

data Pull { distance: Int, ticks: Int, curve: Curve, is_gloved: Bool, stay: Int = 0 }

// On how many of the sixteen sliders this pull makes no gesture.
fn lost_count(take studio: Studio, pull: Pull) -> Int {
  studio.grab_all(pull.is_gloved)
  studio.pull_all(pull.distance, pull.ticks, pull.curve)
  studio.run(pull.stay)
  studio.edits.count(edits => edits.is_empty())
}

// Every slider has been learned, and is 300 to 700 ms into a fade from 1000 to 4000.
fn fading_studio(seed: Int, ticks: Int) -> Studio {
  var studio = Studio { ..Studio(seed), desk: Desk(seed, 500) }
  studio.send_all(1000)
  studio.run(900)
  studio.send_all(4000, after: ticks)
  studio.run(300 + seed.floor_mod(400))
  studio
}

test "a long pull that slows as it goes is kept" {
  (distance, ticks, is_gloved) = each((2500, 450, true), (2000, 150, false), (2500, 600, true))
  var studio = full_studio(1, targets_of([(0, 2000), (3000, 4000)]), :touch)
  play_until(edit studio, 1000)
  pull = Pull { distance: -distance, ticks, curve: :slowing, is_gloved, stay: 200 }
  expect lost_count(studio, pull) == 0
}

test "no more quick gloved pulls of 18 mm are lost than README.md says" {
  set_time_limit(120s)
  var lost = [0, 0, 0]
  for seed in 1..=200 {
    studio = fading_studio(2 * seed, 10_000)
    for at, ticks in [200, 250, 300] {
      pull = Pull { distance: -737, ticks, curve: :smooth, is_gloved: true, stay: 300 }
      lost[at] += lost_count(studio, pull)
    }
  }

  pulls = 200 * 16
  expect lost[0] <= pulls / 2
  expect lost[1] <= pulls / 500
  expect lost[2] == 0
}

// A pull that takes at least this long is kept.
fn safe_ticks(_curve: Curve, is_gloved: Bool) -> Int {
  if is_gloved { 400 } else { 61 }
}

// Every slider has been learned, and is on its way up at 3000 counts in this many ticks. It's as
// near this position as there's room for.
fn studio_near(seed: Int, position: Int, fade_ticks: Int) -> Studio {
  var studio = Studio.learned(seed)
  from = min(position, 4095 - 3000 * 500 / fade_ticks)
  studio.send_all(from)
  studio.run(600)
  studio.send_all(4095, after: (4095 - from) * fade_ticks / 3000)
  studio.run(300 + seed.floor_mod(200))
  studio
}

test "a pull of 5 mm or more is kept if it takes as long as README.md says" (seed: Int) {
  var rng = random.new(seed)
  (curve, is_gloved) = (each(Curve.all), each(false, true))
  distance = [205, 205 + rng.below(3800), 4000][rng.below(3)]
  fade_ticks = 1000 + rng.below([5000, 29_000][rng.below(2)])
  ticks = safe_ticks(curve, is_gloved) + rng.below([1, 500][rng.below(2)])

  // A bare finger may go with the fade, too.
  is_upward = not is_gloved and rng.chance(0.5)
  studio = studio_near(seed, if is_upward { 0 } else { distance }, fade_ticks)
  pull = Pull { distance: if is_upward { distance } else { -distance }, ticks, curve, is_gloved }
  expect lost_count(studio, pull) == 0
}
