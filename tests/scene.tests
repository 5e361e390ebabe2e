// A short scene on a simulated desk, for the tests of stored mixes.

import faders { Settings, SliderIndex, Target }
import ./studio { Studio }

pub const scene = targets_of([(0, 1000), (4000, 3000), (6000, 3000), (7000, 500)])

pub fn targets_of(pairs: [(Int, Int)]) -> List<Target> {
  pairs.map(((time, position)) => Target { time, position })
}

// Slider 0 has the scene's mix, and has settled at its start.
pub fn scene_studio(seed: Int, settings: Settings = Settings {}) -> Studio {
  var studio = Studio(seed, settings)
  studio.driver.load_mix(0, scene)
  studio.run(200)
  studio
}

pub fn play_until(edit studio: Studio, time: Int) {
  studio.driver.play()
  studio.run(time - studio.driver.playhead)
}

pub fn mix_of(studio: Studio, slider: SliderIndex = 0) -> List<Target> {
  copy (studio.driver.stored_mix(slider) else panic("it has no mix"))
}

// The exact level of the straight lines through some targets.
pub fn level_at(targets: [Target], time: Int) -> F64 {
  next = targets.find_where(target => target.time > time)
    else return F64(targets[targets.size - 1].position)

  if next == 0 { return F64(targets[0].position) }
  (from, to) = (targets[next - 1], targets[next])
  rise = F64((to.position - from.position) * (time - from.time)) / F64(to.time - from.time)
  F64(from.position) + rise
}
