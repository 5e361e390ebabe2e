// A gloved hand that keeps still after a move, so that the return presses on it.

import faders { Settings }
import random
import ./scene {
  full_studio, is_flat, level_at, mixes_of, play_until, runs_straight, scene, targets_of,
}
import ./studio { Curve, Studio, jam }

const flat = targets_of([(0, 3000), (12_000, 3000)])

// It's 1,500, and a glove has just pulled each slider down to 1000.
fn dipped_studio(seed: Int) -> Studio {
  var studio = full_studio(seed, flat, :touch)
  play_until(edit studio, 1000)
  studio.grab_all(is_gloved: true)
  studio.pull_all(-2000, 500, :smooth)
  studio
}

fn expect_dip(studio: Studio) {
  for mix in mixes_of(studio) {
    expect every time in 1500..=4500 { level_at(mix, time) < 1100.0 }
    expect level_at(mix, 9500).is_near(3000.0, 1.0)
  }
}

test "a glove holds a dip, and then brings it back up" {
  var studio = dipped_studio(each(0..8))
  play_until(edit studio, 4500)
  expect studio.edits.all(edits => edits.count(made => made.kind == :start) == 1)

  studio.pull_all(2000, 500, :smooth)
  studio.let_all_go()
  play_until(edit studio, 9500)
  studio.driver.stop()
  expect_dip(studio)
  for mix in mixes_of(studio) {
    expect is_flat(mix, level_at(mix, 1600), 1600, 4500) and level_at(mix, 5000) > 2900.0
  }
}

test "a dip ends after the glove that held it has lifted" {
  var studio = dipped_studio(each(0..8))
  play_until(edit studio, 4500)
  studio.let_all_go()
  play_until(edit studio, 9500)
  studio.driver.stop()
  expect_dip(studio)
  expect every slider in 0..16 { studio.distance(slider, 3000) <= 12.0 }
}

// Plays on to this time, and returns when each slider's latest hold ended.
fn play_past_holds(edit studio: Studio, time: Int) -> [Int; 16] {
  var held_until = [0; 16]
  while studio.driver.playhead < time {
    studio.run(1)
    for slider in 0..16 {
      if studio.driver.is_held(slider) { held_until[slider] = studio.driver.playhead + 1 }
    }
  }

  held_until
}

test "a return that meets no resistance begins when the first hold ends" {
  var studio = dipped_studio(each(0..8))
  studio.let_all_go()
  held_until = play_past_holds(edit studio, 4000)
  studio.driver.stop()
  for slider, mix in mixes_of(studio) {
    end = held_until[slider]
    expect end <= 2500 and runs_straight(mix, end, end + 500, 3000)
  }
}

test "a stop ends a dip with a return, which the next pass can't take back" {
  seed = each(0..8)
  var studio = dipped_studio(seed)
  held_until = play_past_holds(edit studio, 3000)
  studio.driver.stop()
  mixes = mixes_of(studio)
  for slider, mix in mixes {
    // On two of these sliders, the stop falls between two holds, so the return has already begun.
    end = if (seed, slider) is (1, 13) | (6, 15) { held_until[slider] } else { 3000 }
    last_level = mix[mix.size - 3]
    expect last_level.time == end and last_level.position < 1100
    expect mix.last_items(2) == targets_of([(end + 500, 3000), (12_000, 3000)])
  }

  play_until(edit studio, 8000)
  studio.driver.stop()
  expect mixes_of(studio) == mixes
}

test "a glove that catches a return partway up keeps the old level" {
  var studio = full_studio(each(0..8), flat, :touch)
  play_until(edit studio, 1000)
  studio.grab_all(is_gloved: false)
  studio.pull_all(-2000, 500, :smooth)
  play_until(edit studio, 1700)
  studio.let_all_go()
  play_until(edit studio, 2000)
  studio.grab_all(is_gloved: true)
  play_until(edit studio, 3000)
  studio.driver.stop()
  for slider, mix in mixes_of(studio) {
    expect 1900.0 <= studio.desk.sliders[slider].position <= 2200.0
    expect every time in 1500..=3000 { level_at(mix, time) < 1100.0 }
  }
}

test "a still glove that only resists a fade writes nothing" {
  var studio = full_studio(each(0..4), scene, each(:touch, :latch))
  play_until(edit studio, 1000)
  studio.grab_all(is_gloved: true)
  play_until(edit studio, 8000)
  studio.driver.stop()
  expect mixes_of(studio).all(mix => mix == scene)
}

test "a jam during a return keeps the dip for as long as it lasts, in one flat line" {
  var studio = dipped_studio(1)
  studio.let_all_go()
  studio.run(100)
  studio.desk.sliders[0].mechanics = jam
  play_until(edit studio, 11_000)
  studio.driver.stop()

  mix = mixes_of(studio)[0]
  expect is_flat(mix, studio.desk.sliders[0].position, 1600, 10_500)
  expect mix.count(target => 2500 < target.time <= 11_000) == 1
}

test "resistance that's met after a return has ended writes nothing" {
  var studio = full_studio(1, flat, :touch, Settings { return_time: 10 })
  play_until(edit studio, 1000)
  studio.grab_all(is_gloved: true)
  studio.pull_all(-2000, 500, :smooth)
  play_until(edit studio, 4500)
  studio.driver.stop()
  expect mixes_of(studio).all(mix => is_flat(mix, 3000.0, 2600, 5000))
}

test "the mix stays wherever a glove keeps the slider, and comes back 4 s after it" (seed: Int) {
  var rng = random.new(seed)
  (way, return_time) = (if rng.chance(0.5) { 1 } else { -1 }, 300 + rng.below(2000))

  // The mix may be fading away from the hand.
  start = 2000 - way * rng.below(500)
  mix = targets_of([(0, start), (8000, start - way * rng.below([1, 1500][rng.below(2)]))])
  var studio = full_studio(seed, mix, :touch, Settings { return_time })
  play_until(edit studio, 300)
  for slider in 0..16 {
    studio.grab(slider, is_gloved: true, stiffness: 8.0 + 40.0 * rng.float())
  }

  studio.pull_all(way * (300 + rng.below(1500)), 700, Curve.all[rng.below(3)])
  play_until(edit studio, 1200)
  levels = studio.desk.sliders.map(slider => slider.position)

  lifted_at = 1500 + rng.below(6000)
  play_until(edit studio, lifted_at)
  studio.let_all_go()

  // Resistance can be noticed just after the glove has gone, and that begins a hold.
  back_at = lifted_at + 4100 + return_time
  play_until(edit studio, back_at)
  studio.driver.stop()
  for slider, written in mixes_of(studio) {
    // A return that the glove didn't stay to resist may have begun just before it lifted.
    expect is_flat(written, levels[slider], 1200, lifted_at - 500)
    expect level_at(written, back_at).is_near(level_at(mix, back_at), 1.0)
  }
}
