// One slider's driver, fed exact readings, for the edges that a noisy desk can't hit on purpose.

import faders { Driver, HandEdit, Position, Reading, Settings, Target }

pub data Bench { driver: Driver, power: Int = 0, edits: List<HandEdit> = [] }

// The slider has been resting at 1000 for a while, and has no mix.
pub fn Bench.new(settings: Settings = Settings {}) -> Bench {
  var bench = Bench { driver: Driver(settings) }
  bench.feed(1000, ticks: 100)
  bench
}

pub fn Bench.send(edit self, position: Position, after: Int = 1) {
  @driver.add_target(0, Target { time: @driver.now + after, position })
}

pub fn Bench.feed(edit self, position: Position, capacitance: u16 = 0, ticks: Int = 1) {
  for _ in 0..ticks {
    response = @driver.tick([Reading { position, capacitance }; 16])[0]
    @power = response.power
    if response.hand_edit is some(made) { @edits.push(made) }
  }
}

pub fn Bench.is_held(self) -> Bool { @driver.is_held(0) }
