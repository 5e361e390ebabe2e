// A short scene on a simulated desk, for the tests of stored mixes.

import faders { Driver, Mode, Settings, SliderIndex, Target }
import /simulation { Desk }
import ./studio { Studio }

pub const scene = targets_of([(0, 1000), (4000, 3000), (6000, 3000), (7000, 500)])

pub fn targets_of(pairs: [(Int, Int)]) -> List<Target> {
  pairs.map(((time, position)) => Target { time, position })
}

// Slider 0 has the scene's mix, and has settled at its start.
pub fn scene_studio(seed: Int, mode: Mode = :read, settings: Settings = Settings {}) -> Studio {
  var studio = Studio(seed, settings)
  studio.driver.load_mix(0, scene)
  studio.driver.set_mode(0, mode)
  studio.run(200)
  studio
}

// All sixteen sliders have this mix, and have settled at its start.
pub fn full_studio(
  seed: Int,
  mix: [Target],
  mode: Mode,
  settings: Settings = Settings {},
) -> Studio {
  var studio = Studio { driver: Driver(settings), desk: Desk(seed, mix[0].position) }
  for slider in 0..16 {
    studio.driver.load_mix(slider, mix)
    studio.driver.set_mode(slider, mode)
  }

  studio.run(200)
  studio
}

pub fn play_until(edit studio: Studio, time: Int) {
  studio.driver.play()
  studio.run(time - studio.driver.playhead)
}

// A finger takes slider 0, and pulls it down by 1000 in 300 ms. Returns the level that it reached.
pub fn dip(edit studio: Studio, is_gloved: Bool = false) -> F64 {
  studio.grab(0, is_gloved)
  studio.drag(0, -1000, 300)
  studio.run(350)
  studio.let_go(0)
  studio.desk.sliders[0].position
}

pub fn mix_of(studio: Studio, slider: SliderIndex = 0) -> List<Target> {
  copy (studio.driver.stored_mix(slider) else panic("it has no mix"))
}

pub fn mixes_of(studio: Studio) -> List<List<Target>> {
  List.filled_by(16, slider => mix_of(studio, slider))
}

// The exact level of the straight lines through some targets.
pub fn level_at(targets: [Target], time: Int) -> F64 {
  next = targets.find_where(target => target.time > time)
    else return F64(targets[targets.size - 1].position)

  if next == 0 { return F64(targets[0].position) }
  (from, to) = (targets[next - 1], targets[next])
  rise = F64((to.position - from.position) * (time - from.time)) / F64(to.time - from.time)
  F64(from.position) + rise
}

pub fn is_flat(targets: [Target], level: F64, from: Int, to: Int) -> Bool {
  every time in from..=to { level_at(targets, time).is_near(level, 8.0) }
}

// Whether one straight line runs from this time to this target.
pub fn runs_straight(targets: [Target], from: Int, to: Int, position: Int) -> Bool {
  at = targets.find(Target { time: to, position }) else return false
  at > 0 and targets[at - 1].time == from
}
