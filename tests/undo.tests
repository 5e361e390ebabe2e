import faders { OutOfOrder, Refusal, SliderIndex }
import ./scene { mix_of, play_until, scene, scene_studio, targets_of }
import ./studio { Studio }

// Sliders 0 to 2 have the scene's mix, in touch mode.
fn three_sliders() -> Studio {
  var studio = scene_studio(1, :touch)
  for slider in 1..3 {
    studio.driver.load_mix(slider, scene)
    studio.driver.set_mode(slider, :touch)
  }

  studio
}

// Plays a pass of 400 ms, with a finger resting on each of these sliders.
fn write_pass(edit studio: Studio, sliders: [SliderIndex]) {
  for slider in sliders { studio.grab(slider) }
  play_until(edit studio, studio.driver.playhead + 400)
  studio.driver.stop()
  for slider in sliders { studio.let_go(slider) }
  studio.run(100)
}

test "undo takes back the latest pass on every slider that it wrote, and no earlier one" {
  var studio = three_sliders()
  write_pass(edit studio, [0, 1])
  before = [0, 1, 2].map(slider => mix_of(studio, slider))
  write_pass(edit studio, [1, 2])
  expect before[0] != scene and mix_of(studio, 1) != before[1] and mix_of(studio, 2) != scene

  studio.driver.undo()
  expect [0, 1, 2].map(slider => mix_of(studio, slider)) == before
  expect studio.driver.undo() fails :nothing_to_undo
}

test "after an undo, a slider goes to the old mix wherever the playhead now is" {
  var studio = three_sliders()
  write_pass(edit studio, [0])
  studio.driver.locate(300)
  studio.driver.undo()
  studio.run(400)
  expect studio.driver.mix_position(0) == 1150 and studio.distance(0, 1150) <= 12.0
}

test "loading or unloading any slider's mix forfeits the undo" {
  var studio = three_sliders()
  write_pass(edit studio, [0])
  if each(false, true) { studio.driver.load_mix(9, scene) } else { studio.driver.unload_mix(2) }
  expect studio.driver.undo() fails :nothing_to_undo
  expect mix_of(studio) != scene
}

test "the undo outlasts a refusal, a change of mode, and a call that has nothing to do" {
  var studio = three_sliders()
  write_pass(edit studio, [0])
  expect studio.driver.load_mix(0, []) fails Refusal.empty_mix
  expect studio.driver.load_mix(0, targets_of([(5, 0), (4, 0)])) fails OutOfOrder { .. }
  studio.driver.set_mode(0, :read)
  studio.driver.unload_mix(9)
  studio.driver.stop()

  studio.driver.play()
  expect studio.driver.undo() fails :playing
  expect studio.driver.unload_mix(0) fails :playing
  studio.driver.stop()
  studio.driver.undo()
  expect mix_of(studio) == scene
}
