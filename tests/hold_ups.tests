// A stop, a locate, a retime or a load can hold up the ticks, while the sliders move on unseen.

import ./scene { full_studio, mixes_of, play_until, targets_of }
import ./studio { Studio }

const fade = targets_of([(0, 500), (2000, 500), (2480, 3500)])
const cut = targets_of([(0, 500), (2000, 500), (2040, 3500)])

type Call = locate | stop | retime | load

// The call has just been made, with every slider on its way up to 3500, and held up these ticks.
fn held_up_studio(seed: Int, call: Call, ticks: Int) -> Studio {
  var studio = full_studio(seed, if call == :stop { cut } else { fade }, :touch)
  if call is :retime | :load {
    studio.driver.locate(3000)
    studio.run(100)
  } else {
    play_until(edit studio, if call == :stop { 2140 } else { 2240 })
  }

  match call {
    :locate => studio.driver.locate(2240)
    :stop => studio.driver.stop()
    :retime => studio.driver.retime(24, 25)
    :load => studio.driver.load_mix(3, fade)
  }

  studio.hold_up(ticks)
  studio
}

fn run_with_no_hold(edit studio: Studio, ticks: Int) {
  for _ in 0..ticks {
    studio.run(1)
    for slider in 0..16 { expect not studio.driver.is_held(slider) }
  }
}

test "sliders finish their fade after a call that holds up the ticks" {
  var studio = held_up_studio(each(0..4), each(Call.all), each(0, 5, 11, 20))
  run_with_no_hold(edit studio, 500)
  expect studio.edits.all(edits => edits.is_empty())
  expect every slider in 0..16 { studio.distance(slider, 3500) <= 12.0 }
}

test "a bare finger gets no power in the first tick after a hold-up" {
  var studio = held_up_studio(1, each(Call.all), each(0, 20))
  studio.grab_all(is_gloved: false)
  studio.run(1)
  expect studio.powers == [0; 16]
}

test "a still glove is found after a hold-up, and makes no edit" {
  var studio = held_up_studio(each(0..4), each(Call.all), each(0, 5, 11, 20))
  mixes = mixes_of(studio)
  studio.grab_all(is_gloved: true)
  studio.run(100)
  expect every slider in 0..16 { studio.driver.is_held(slider) }

  studio.run(300)
  studio.driver.stop()
  expect studio.edits.all(edits => edits.is_empty()) and mixes_of(studio) == mixes
}
