// A stop, a locate, a retime or a load can hold up the ticks, while the sliders move on unseen.

import faders { Settings, Speed, Target }
import random
import /simulation { Desk }
import ./scene { full_studio, mixes_of, play_until, targets_of }
import ./studio { Studio }

const fade = targets_of([(0, 500), (2000, 500), (2480, 3500)])
const cut = targets_of([(0, 500), (2000, 500), (2040, 3500)])

type Call = locate | stop | retime | load

// The call has just been made, with every slider on its way up to 3500, and held up these ticks.
fn held_up_studio(seed: Int, call: Call, ticks: Int) -> Studio {
  var studio = full_studio(seed, if call == :stop { cut } else { fade }, :touch)
  if call is :retime | :load {
    studio.driver.locate(3000)
    studio.run(100)
  } else {
    play_until(edit studio, if call == :stop { 2140 } else { 2240 })
  }

  match call {
    :locate => studio.driver.locate(2240)
    :stop => studio.driver.stop()
    :retime => studio.driver.retime(24, 25)
    :load => studio.driver.load_mix(3, fade)
  }

  studio.hold_up(ticks)
  studio
}

test "sliders finish their fade after a call that holds up the ticks" {
  var studio = held_up_studio(each(0..4), each(Call.all), each(0, 5, 11, 20))
  studio.run_with_no_hold(500)
  expect studio.edits.all(edits => edits.is_empty())
  expect every slider in 0..16 { studio.distance(slider, 3500) <= 12.0 }
}

test "a load on one slider allows for a hold-up on all, even those with streamed targets" {
  seed = each(0..4)
  var studio = Studio { ..Studio(seed), desk: Desk(seed, 500) }
  for slider in 0..16 {
    for target in targets_of([(1, 500), (2000, 500), (2480, 3500)]) {
      studio.driver.add_target(slider, target)
    }
  }

  studio.run(2240)
  studio.driver.load_mix(15, targets_of([(0, 3500)]))
  studio.hold_up(20)
  studio.run_with_no_hold(1000)
  expect studio.edits.all(edits => edits.is_empty())
  expect every slider in 0..16 { studio.distance(slider, 3500) <= 20.0 }
}

test "a glide goes on through a hold-up, close to the mix and with no new start" {
  var studio = held_up_studio(each(0..4), :locate, each(0, 5, 11, 20))
  starts = studio.starts
  studio.run(150)
  expect studio.starts == starts
  expect every slider in 0..16 { studio.distance(slider, 2937) <= 82.0 }
}

test "a bare finger gets no power in the first tick after a hold-up" {
  var studio = held_up_studio(1, each(Call.all), each(0, 20))
  studio.grab_all(is_gloved: false)
  studio.run(1)
  expect studio.powers == [0; 16]
}

test "a still glove is found after a hold-up, and makes no edit" {
  var studio = held_up_studio(each(0..4), each(Call.all), each(0, 5, 11, 20))
  mixes = mixes_of(studio)
  studio.grab_all(is_gloved: true)
  studio.run(100)
  expect every slider in 0..16 { studio.driver.is_held(slider) }

  studio.run(300)
  studio.driver.stop()
  expect studio.edits.all(edits => edits.is_empty()) and mixes_of(studio) == mixes
}

test "locating in every tick doesn't hide a still glove" {
  var studio = held_up_studio(each(0..4), :retime, each(0, 20))
  studio.grab_all(is_gloved: true)
  for _ in 0..100 {
    studio.driver.locate(3000)
    studio.run(1)
  }

  expect every slider in 0..16 { studio.driver.is_held(slider) }
}

fn draw_mix(edit rng: random.Rng) -> List<Target> {
  var time = 0, position = rng.below(4096)
  List.filled_by(12, _ => {
    reach = [0, 30, 300, 4000][rng.below(4)]
    position = (position + rng.below(2 * reach + 1) - reach).clamp(0, 4095)
    time += 1 + rng.below([30, 200, 800][rng.below(3)])
    Target { time, position }
  })
}

test "no hold-up of 20 ms or less is taken for a hand, whatever the sliders are doing" (
  seed: Int,
  top_speed: Speed,
) {
  var studio = Studio(seed, Settings { top_speed }), rng = random.new(seed)
  for slider in 0..16 { studio.driver.load_mix(slider, draw_mix(edit rng)) }
  for _ in 0..12 {
    studio.run_with_no_hold(1 + rng.below([10, 300][rng.below(2)]))
    call = Call.all[rng.below(4)]
    match call {
      _ if studio.driver.is_playing and call != :locate => studio.driver.stop()
      :locate | :stop => studio.driver.locate(rng.below(2000))
      :retime => studio.driver.retime(24, 25)
      :load => studio.driver.load_mix(rng.below(16), draw_mix(edit rng))
    }

    studio.hold_up(rng.below(21))
    if rng.chance(0.5) { studio.driver.play() }
  }

  studio.run_with_no_hold(200)
}

test "a slider that coasts through a hold-up makes no edit, even a worn one" (seed: Int) {
  var studio = full_studio(seed, targets_of([(0, 0)]), :latch, Settings { top_speed: 16 })
  var rng = random.new(seed)
  studio.wear_out(edit rng)
  for slider in 0..16 { studio.driver.load_mix(slider, targets_of([(0, 4095)])) }
  studio.run(150)
  for slider in 0..16 { studio.driver.unload_mix(slider) }
  studio.run(rng.below(100))
  studio.driver.locate(0)
  studio.hold_up(rng.below(21))
  studio.run(300)
  expect studio.edits.all(edits => edits.is_empty())
}
