// The driver on a simulated desk. Every tick is checked against the rules, using what really
// happened on the desk and not what the driver believes.

import faders { Driver, Position, Settings, SliderIndex, Target }
import /simulation { Desk }

pub data Studio {
  driver: Driver,
  desk: Desk,
  powers: [Int; 16] = [0; 16],
  powered_ticks: [Int; 16] = [0; 16],
}

// Every slider starts at 1000.
pub fn Studio.new(seed: Int, settings: Settings = Settings {}) -> Studio {
  Studio { driver: Driver(settings), desk: Desk(seed, 1000) }
}

pub fn Studio.send(edit self, slider: SliderIndex, position: Position, after: Int = 1) {
  @driver.add_target(slider, Target { time: @driver.now + after, position })
}

pub fn Studio.distance(self, slider: SliderIndex, position: Int) -> F64 {
  (@desk.sliders[slider].position - F64(position)).abs()
}

pub fn Studio.run(edit self, ticks: Int) {
  for _ in 0..ticks { @tick(@desk.read()) }
}

pub fn Studio.tick(edit self, readings: [faders.Reading; 16]) {
  for index, response in @driver.tick(readings) {
    edit slider = @desk.sliders[index]
    before = @powers[index]
    expect response.power.abs() <= 40 + if before * response.power > 0 { before.abs() } else { 0 }

    slider.advance(response.power)
    @powers[index] = response.power
    if response.power != 0 { @powered_ticks[index] += 1 }
  }
}
