// Latch mode goes on writing after the hand has left.

import faders { Target }
import ./scene {
  dip, full_studio, is_flat, level_at, mix_of, mixes_of, play_until, runs_straight, scene,
  scene_studio,
}
import ./studio { jam }

test "a latched slider stays put, unpowered, and is written until the stop" {
  var studio = scene_studio(each(0..30), :latch)
  play_until(edit studio, 4500)
  powered = studio.powered_ticks[0]
  level = dip(edit studio)
  play_until(edit studio, 6500)
  studio.driver.stop()
  studio.run(200)

  mix = mix_of(studio)
  expect studio.powered_ticks[0] == powered
  expect is_flat(mix, level, 5000, 6500) and runs_straight(mix, 6500, 7000, 500)
}

test "a later move of a latched slider is written too, even in a glove" {
  var studio = scene_studio(1, :latch)
  play_until(edit studio, 1000)
  studio.grab(0)
  play_until(edit studio, 1200)
  studio.let_go(0)
  first = studio.desk.sliders[0].position
  play_until(edit studio, 2000)
  second = dip(edit studio, is_gloved: each(false, true))
  play_until(edit studio, 4000)
  studio.driver.stop()

  mix = mix_of(studio)
  expect is_flat(mix, first, 1200, 2000) and is_flat(mix, second, 2500, 4000)
  expect runs_straight(mix, 4000, 4500, 3000)
}

test "a locate ends the pass, and with it the latch" {
  var studio = scene_studio(1, :latch)
  play_until(edit studio, 4500)
  level = dip(edit studio)
  play_until(edit studio, 5300)
  studio.driver.locate(0)
  mix = mix_of(studio)
  expect studio.driver.is_playing and runs_straight(mix, 5300, 5800, 3000)
  expect is_flat(mix, level, 5000, 5300)

  studio.run(1000)
  studio.driver.stop()
  expect studio.distance(0, 1500) <= 41.0 and mix_of(studio) == mix
}

test "one false touch overwrites the rest of a pass, and an undo mends it" {
  var studio = full_studio(each(0..8), scene, :latch)
  play_until(edit studio, 4500)
  var readings = studio.desk.read()
  for edit reading in readings { reading.capacitance = 1000 }
  studio.tick(readings)
  play_until(edit studio, 8000)
  studio.driver.stop()
  expect studio.edits.all(edits => edits.is_empty())
  for mix in mixes_of(studio) {
    expect every time in 4500..=8000 { level_at(mix, time).is_near(3000.0, 25.0) }
    expect mix.last() == Target { time: 8500, position: 500 }
  }

  studio.driver.undo()
  expect mixes_of(studio).all(mix => mix == scene)
}

test "a jam counts as held, but writes nothing" {
  var studio = scene_studio(each(0..30), :latch)
  play_until(edit studio, 1000)
  healthy = replace(edit studio.desk.sliders[0].mechanics, jam)
  play_until(edit studio, 1400)
  expect studio.driver.is_held(0)

  play_until(edit studio, 2000)
  studio.desk.sliders[0].mechanics = healthy
  play_until(edit studio, 8000)
  studio.driver.stop()
  expect mix_of(studio) == scene and studio.distance(0, 500) <= 20.0
  expect studio.driver.undo() fails :nothing_to_undo
}
