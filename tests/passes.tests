// Whole passes, with many hands at once, judged by what really happened on the desk.

import faders { Mode, Settings, Target }
import random
import ./meddlers { Meddlers }
import ./scene { level_at, mix_of, mixes_of }
import ./studio { Studio }

const pass_ticks = 1500

// One slider in one tick of a pass.
data Sample { is_held: Bool, has_finger: Bool, followed: Int }

fn wild_studio(edit rng: random.Rng) -> Studio {
  return_time = [1, 20, 500][rng.below(3)]
  var studio = Studio(rng.below(1000), Settings { return_time, room: [6, 10_000][rng.below(2)] })
  for slider in 0..16 {
    targets = List.filled_by(1 + rng.below(8), at => Target {
      time: 300 * at + rng.below(300),
      position: rng.below(4096),
    })

    studio.driver.load_mix(slider, targets)
    studio.driver.set_mode(slider, Mode.all[slider % 3])
  }

  studio.run(100)
  studio
}

fn meddle(edit studio: Studio, edit rng: random.Rng) -> List<List<Sample>> {
  var samples = List.filled(16, List<Sample>())
  var meddlers = Meddlers { gloved_share: 0.3, stiffnesses: [12.0] }
  for _ in 0..pass_ticks {
    meddlers.tick(edit studio, edit rng)
    for slider in 0..16 {
      samples[slider].push(Sample {
        is_held: studio.driver.is_held(slider),
        has_finger: studio.desk.sliders[slider].finger is not none,
        followed: studio.driver.mix_position(slider) else panic("it has a mix"),
      })
    }
  }

  samples
}

fn expect_only_hands_wrote(studio: Studio, slider: Int, before: [Target], samples: [Sample]) {
  (mix, mode) = (mix_of(studio, slider), studio.driver.mode(slider))
  expect every at in 1..mix.size { mix[at - 1].time < mix[at].time }
  expect mix.size <= before.size + studio.driver.settings.room
  if mode == :read or not samples.any(sample => sample.has_finger) { expect mix == before }

  var changes_until = 0, is_latched = false
  for time in 1..pass_ticks + 600 {
    level = level_at(mix, time)
    if samples.get(time - 1) is some(sample) {
      is_latched = mode == :latch and (is_latched or sample.is_held)
      if sample.is_held or is_latched {
        changes_until = time + 1 + studio.driver.settings.return_time
      } else {
        // The slider followed the mix that the next pass will play, unless that was a return which
        // a hold then took back.
        is_taken_back = mode == :touch
          and time < changes_until
          and samples[time..].first_items(changes_until - time).any(later => later.is_held)
          and level == level_at(mix, changes_until - studio.driver.settings.return_time)
        expect is_taken_back or level.is_near(F64(sample.followed), 1.0)
      }
    }

    if time >= changes_until { expect level.is_near(level_at(before, time), 1.0) }
  }
}

test "sixteen fingers change a mix only where they were, and undo takes it all back" (seed: Int) {
  var rng = random.new(seed), studio = wild_studio(edit rng)
  before = mixes_of(studio)
  studio.driver.play()
  samples = meddle(edit studio, edit rng)
  studio.driver.stop()
  for slider in 0..16 {
    expect_only_hands_wrote(studio, slider, before[slider], samples[slider])
  }

  if mixes_of(studio) != before { studio.driver.undo() }
  expect mixes_of(studio) == before
}
