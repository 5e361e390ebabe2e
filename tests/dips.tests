// A gloved hand that keeps still after a move, so that the return presses on it.

import ./scene {
  full_studio, is_flat, level_at, mixes_of, play_until, runs_straight, scene, targets_of,
}
import ./studio { Studio }

const flat = targets_of([(0, 3000), (12_000, 3000)])

// It's 1,500, and a glove has just pulled each slider down to 1000.
fn dipped_studio(seed: Int) -> Studio {
  var studio = full_studio(seed, flat, :touch)
  play_until(edit studio, 1000)
  studio.grab_all(is_gloved: true)
  studio.pull_all(-2000, 500, :smooth)
  studio
}

fn expect_dip(studio: Studio) {
  for mix in mixes_of(studio) {
    expect every time in 1500..=4500 { level_at(mix, time) < 1100.0 }
    expect level_at(mix, 9500).is_near(3000.0, 1.0)
  }
}

test "a glove holds a dip, and then brings it back up" {
  var studio = dipped_studio(each(0..8))
  play_until(edit studio, 4500)
  expect studio.edits.all(edits => edits.count(made => made.kind == :start) == 1)

  studio.pull_all(2000, 500, :smooth)
  studio.let_all_go()
  play_until(edit studio, 9500)
  studio.driver.stop()
  expect_dip(studio)
  for mix in mixes_of(studio) {
    expect is_flat(mix, level_at(mix, 1600), 1600, 4500) and level_at(mix, 5000) > 2900.0
  }
}

test "a dip ends after the glove that held it has lifted" {
  var studio = dipped_studio(each(0..8))
  play_until(edit studio, 4500)
  studio.let_all_go()
  play_until(edit studio, 9500)
  studio.driver.stop()
  expect_dip(studio)
  expect every slider in 0..16 { studio.distance(slider, 3000) <= 12.0 }
}

test "a return that meets no resistance begins when the first hold ends" {
  var studio = dipped_studio(each(0..8)), held_until = [0; 16]
  studio.let_all_go()
  while studio.driver.playhead < 4000 {
    studio.run(1)
    for slider in 0..16 {
      if studio.driver.is_held(slider) { held_until[slider] = studio.driver.playhead + 1 }
    }
  }

  studio.driver.stop()
  for slider, mix in mixes_of(studio) {
    end = held_until[slider]
    expect end <= 2500 and runs_straight(mix, end, end + 500, 3000)
  }
}

test "a still glove that only resists a fade writes nothing" {
  var studio = full_studio(each(0..4), scene, each(:touch, :latch))
  play_until(edit studio, 1000)
  studio.grab_all(is_gloved: true)
  play_until(edit studio, 8000)
  studio.driver.stop()
  expect mixes_of(studio).all(mix => mix == scene)
}
