fn Slider.run(edit self, power: Power, ticks: Int) {
  for _ in 0..ticks { @advance(power) }
}

test "a slider sticks until it's pushed hard enough, and then slides on less" {
  var slider = Slider(1000, Mechanics { unevenness: 0.0 })
  slider.run(240, 100)
  expect slider.position == 1000.0

  slider.run(245, 20)
  slider.run(208, 200)
  expect slider.speed.is_near(2.0, 0.05)
}

test "a slider coasts after its power is cut" {
  var slider = Slider(0)
  slider.run(350, 100)
  cut_at = slider.position
  slider.run(0, 30)
  expect slider.speed == 0.0 and slider.position > cut_at + 50.0
}

test "a slider stops at each end" {
  var slider = Slider(2000)
  slider.run(1000, 200)
  expect slider.position == 4095.0
  slider.run(-1000, 200)
  expect slider.position == 0.0
}

test "a finger drags the cap, and is sensed unless it's gloved" {
  is_gloved = each(false, true)
  var slider = Slider(1000)
  slider.finger = Finger { position: 1200.0, is_gloved }
  slider.run(0, 100)
  expect (slider.position - 1200.0).abs() < 25.0
  expect (slider.read().capacitance < 1000) == is_gloved
}

test "readings are noisy, within the noise that the driver allows for" (seed: Int) {
  var desk = Desk(seed, 2000)
  errors = List.filled_by(200, _ => desk.read()[0].position - 2000)
  expect errors.all(error => error.abs() <= 4)
  expect errors.any(error => error.abs() >= 2)
}
