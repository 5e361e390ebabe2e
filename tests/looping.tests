// What a pass makes of a hand that came before it.

import faders { Mode }
import random
import ./bench { Bench }
import ./scene { full_studio, is_flat, level_at, mixes_of, play_until, scene }
import ./studio { Curve, Studio }

// A finger has just pulled each slider down by 1000, at 4,500, and is still on it.
fn pulled_studio(mode: Mode, is_gloved: Bool) -> Studio {
  var studio = full_studio(1, scene, mode)
  play_until(edit studio, 4500)
  studio.grab_all(is_gloved)
  studio.pull_all(-1000, 300)
  studio
}

test "looping just after a move leaves the mix alone, and the move can still be undone" {
  (is_gloved, wait) = each((true, 300), (false, 20))
  var studio = pulled_studio(each(:latch, :touch), is_gloved)
  studio.let_all_go()
  studio.run(wait)
  studio.driver.locate(0)
  mixes = mixes_of(studio)
  studio.run(1)
  expect every slider in 0..16 { studio.driver.is_held(slider) and studio.powers[slider] == 0 }

  play_until(edit studio, 3000)
  expect every slider in 0..16 { studio.distance(slider, 2500) <= 41.0 }

  play_until(edit studio, 8000)
  studio.driver.stop()
  expect mixes_of(studio) == mixes
  expect studio.edits.all(edits => edits.last()?.kind == :end)

  studio.driver.undo()
  expect mixes_of(studio).all(mix => mix == scene)
}

test "a bare finger that stays on through a locate is written from the start" {
  var studio = pulled_studio(each(:latch, :touch), is_gloved: false)
  studio.run(300)
  studio.driver.locate(0)
  studio.run(1000)
  studio.driver.stop()
  for slider, mix in mixes_of(studio) {
    expect is_flat(mix, studio.desk.sliders[slider].position, 1, 1000)
  }
}

test "a glove that stays on through a locate is written once it moves" {
  var studio = pulled_studio(each(:latch, :touch), is_gloved: true)
  studio.run(300)
  studio.driver.locate(0)
  studio.pull_all(each(-300, 300), each(30, 200))
  play_until(edit studio, 500)
  studio.driver.stop()
  for slider, mix in mixes_of(studio) {
    expect is_flat(mix, studio.desk.sliders[slider].position, 300, 500)
  }
}

test "a glove that keeps moving through a locate is written within 100 ms" {
  var studio = pulled_studio(each(:latch, :touch), is_gloved: true)
  studio.driver.locate(0)
  studio.pull_all(-333, 100)
  levels = studio.desk.sliders.map(slider => slider.position)
  studio.pull_all(-333, 100)
  studio.driver.stop()

  // A position is a tick or two behind the slider.
  for slider, mix in mixes_of(studio) { expect level_at(mix, 102).is_near(levels[slider], 12.0) }
}

test "a gesture from before a pass has to move more than 8 counts in it to write" {
  (position, is_written) = each((1092, false), (1108, false), (1091, true), (1109, true))
  var bench = Bench()
  bench.driver.load_mix(0, scene)
  bench.driver.set_mode(0, :latch)
  bench.feed(1100, ticks: 20)
  bench.driver.play()
  bench.feed(position, ticks: 100)
  bench.driver.stop()
  expect (bench.driver.stored_mix(0) != scene[..]) == is_written
}

test "a slider that's thrown in the wait after the motor writes nothing in the next pass" {
  var studio = full_studio(1, scene, :latch)
  play_until(edit studio, 3000)
  studio.grab_all(is_gloved: each(false, true))
  ticks = 40 + 2 * each(0..50)
  studio.pull_all(-each(4, 6, 12) * ticks, ticks)
  studio.let_all_go()
  studio.driver.locate(0)
  mixes = mixes_of(studio)
  studio.run(300)
  studio.driver.stop()
  expect mixes_of(studio) == mixes
}

// A hand may nudge, resist or throw a slider, which can then still be running on in the next pass.
test "a pass with no hand changes no mix, whatever a hand did just before it" (seed: Int) {
  var rng = random.new(seed), studio = full_studio(seed, scene, each(:latch, :touch))
  for _ in 0..4 {
    studio.driver.locate(rng.below(7000))
    if rng.chance(0.5) { studio.driver.stop() } else { studio.driver.play() }
    studio.run(rng.below(400))

    studio.grab_all(is_gloved: rng.chance(0.7))
    studio.run(rng.below(200))
    reach = [0, 30, 1000][rng.below(3)]
    studio.pull_all(rng.below(2 * reach + 1) - reach, 50 + rng.below(200), Curve.all[rng.below(3)])
    studio.let_all_go()
    studio.run(rng.below([1, 30, 600][rng.below(3)]))

    studio.driver.locate(rng.below(7000))
    mixes = mixes_of(studio)
    studio.driver.play()
    studio.run(600)
    studio.driver.stop()
    expect mixes_of(studio) == mixes
  }
}
