// What touch mode writes into a mix, and what read mode doesn't.

import faders { Driver, Mode, Settings }
import ./bench { Bench }
import ./scene {
  dip, is_flat, level_at, mix_of, play_until, runs_straight, scene, scene_studio, targets_of,
}

test "a pull is written with its return, and the slider repeats both by itself" {
  var studio = scene_studio(each(0..30), :touch)
  play_until(edit studio, 4500)
  level = dip(edit studio)
  play_until(edit studio, 5450)
  halfway = ((level + 3000.0) / 2.0).to_int_clamped()
  expect studio.distance(0, halfway) <= 41.0

  play_until(edit studio, 8000)
  studio.driver.stop()
  mix = mix_of(studio)
  expect level.is_near(2000.0, 50.0) and is_flat(mix, level, 5000, 5200)
  expect runs_straight(mix, 5200, 5700, 3000)
  expect [2000, 4490, 5750, 6500].map(time => level_at(mix, time))
    == [2000.0, 3000.0, 3000.0, 1750.0]

  edits = copy studio.edits[0]
  studio.driver.locate(0)
  studio.run(1000)
  play_until(edit studio, 5000)
  expect studio.distance(0, level.to_int_clamped()) <= 20.0

  play_until(edit studio, 5450)
  expect studio.distance(0, halfway) <= 41.0

  play_until(edit studio, 8000)
  studio.driver.stop()
  expect studio.edits[0] == edits and mix_of(studio) == mix

  studio.driver.undo()
  expect mix_of(studio) == scene
  expect studio.driver.undo() fails :nothing_to_undo
}

test "a bare finger that keeps still in a fade is written, and makes no edit" {
  var studio = scene_studio(each(0..30), :touch)
  play_until(edit studio, 1000)
  studio.grab(0)
  play_until(edit studio, 2950)
  studio.let_go(0)
  level = studio.desk.sliders[0].position
  play_until(edit studio, 4000)
  studio.driver.stop()

  mix = mix_of(studio)
  expect level.is_near(1500.0, 41.0) and is_flat(mix, level, 1200, 3000)
  expect runs_straight(mix, 3000, 3500, 2750)
  expect level_at(mix, 900).is_near(1450.0, 1.0) and mix.size <= 10 and studio.edits[0].is_empty()
}

test "a pull in read mode, or while stopped, only makes edits" {
  mode: Mode = each(:read, :touch)
  var studio = scene_studio(each(0..30), mode)
  studio.driver.locate(4000)
  studio.run(1000)
  if mode == :read { play_until(edit studio, 4500) }
  _ = dip(edit studio)
  studio.run(600)
  expect studio.edits[0].first()?.kind == :start and studio.edits[0].last()?.kind == :end
  expect studio.distance(0, 3000) <= 12.0

  studio.driver.stop()
  expect mix_of(studio) == scene
}

test "a gloved pull is written, and its return begins when its longer hold ends" {
  var studio = scene_studio(each(0..30), :touch)
  play_until(edit studio, 4500)
  level = dip(edit studio, is_gloved: true)
  while studio.driver.is_held(0) { studio.run(1) }
  end = studio.driver.playhead
  studio.driver.stop()

  mix = mix_of(studio)
  expect end >= 5290 and is_flat(mix, level, 5000, end)
  expect level_at(mix, 4490) == 3000.0

  // Noise can prolong the hold, so that the return ends in the fade.
  expect runs_straight(mix, end, end + 500, level_at(scene, end + 500).ceil().to_int_clamped())
}

test "taking a slider during its return starts a new stretch from that line" {
  var studio = scene_studio(each(0..30), :touch)
  play_until(edit studio, 4500)
  first = dip(edit studio)
  play_until(edit studio, 5400)
  on_return = studio.driver.mix_position(0) else panic("it has a mix")
  studio.grab(0)
  play_until(edit studio, 5950)
  studio.let_go(0)
  second = studio.desk.sliders[0].position
  play_until(edit studio, 8000)
  studio.driver.stop()

  mix = mix_of(studio)
  expect F64(on_return).is_near(0.6 * first + 0.4 * 3000.0, 4.0)
  expect runs_straight(mix, 5200, 5400, on_return)
  expect second.is_near(2400.0, 60.0) and is_flat(mix, second, 5600, 6000)
  expect runs_straight(mix, 6000, 6500, 1750)
}

test "a mode is read at first, outlasts a mix, and can't be changed while playing" {
  var driver = Driver()
  driver.set_mode(1, :touch)
  driver.load_mix(1, scene)
  driver.unload_mix(1)
  driver.play()
  expect driver.set_mode(0, :touch) fails :playing
  expect driver.mode(0) == :read and driver.mode(1) == :touch
}

test "what's written retraces a hand within 8 counts, in about as few points as its edits" {
  var studio = scene_studio(each(0..30), :touch), path = List<Int>()
  studio.grab(0)
  studio.driver.play()
  for time in 0..3000 {
    studio.drag(0, (6.0 * (F64(time) / 150.0).sin()).round().to_int_clamped(), 1)
    path.push(studio.driver.position(0) else panic("it has been read"))
  }

  studio.driver.stop()
  mix = mix_of(studio)
  for at, position in path { expect level_at(mix, at + 1).is_near(F64(position), 8.0) }
  expect 20 <= mix.size <= scene.size + studio.edits[0].size + 8
}

test "a return takes the chosen time, however short or long" {
  (return_time, level) = each((1, 1050), (5000, 3000))
  var bench = Bench(Settings { return_time })
  bench.driver.load_mix(0, scene)
  bench.driver.set_mode(0, :touch)
  bench.driver.play()
  bench.feed(1000, capacitance: 1000, ticks: 49)
  bench.driver.play()  // This doesn't begin another pass.
  bench.feed(1000, ticks: 100)
  bench.driver.stop()
  expect bench.driver.stored_mix(0) is some(mix) and runs_straight(mix, 99, 99 + return_time, level)
}

test "a slider with no stored mix writes nothing, and goes back to its streamed targets" {
  var bench = Bench()
  bench.driver.set_mode(0, each(:touch, :latch))
  bench.send(1000)
  bench.driver.play()
  bench.feed(1500, capacitance: 1000, ticks: 100)
  bench.feed(1500, ticks: 52)
  bench.driver.stop()
  expect bench.power < 0 and bench.driver.stored_mix(0) is none
  expect bench.driver.undo() fails :nothing_to_undo
}
