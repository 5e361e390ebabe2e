import faders { Settings }
import ./studio { Studio, jam }

test "sixteen sliders go to their own targets at once, and then fall silent" (seed: Int) {
  var studio = Studio(seed)
  for slider in 0..16 { studio.send(slider, slider * 273) }
  studio.run(700)
  for slider in 0..16 {
    expect studio.distance(slider, slider * 273) <= 12.0
    expect studio.driver.learned_friction(slider) is not none
  }

  powered = studio.powered_ticks
  studio.run(300)
  expect studio.powered_ticks == powered
}

fn swell(slider: Int, time: Int) -> Int {
  (2000.0 - 1000.0 * (F64(time) / F64(200 + 40 * slider)).cos()).to_int_clamped()
}

test "sliders follow a mix that's streamed to them, on time and under the top speed" (seed: Int) {
  var studio = Studio(seed)
  for now in 0..2500 {
    for slider in 0..16 {
      if now % 10 == 0 { studio.send(slider, swell(slider, now + 50), after: 50) }
      expect studio.desk.sliders[slider].speed.abs() < 12.0

      // After a turn, the mix takes 40 ticks to leave the tolerance, and a push takes up to 55
      // more. The quickest swell goes 3 mm in that time. By the middle of a swell, that's been made
      // up.
      wanted = swell(slider, now)
      allowed = if (wanted - 2000).abs() < 500 { 30.0 } else { 123.0 }
      if now > 400 { expect studio.distance(slider, wanted) <= allowed }
    }

    studio.run(1)
  }
}

test "a jump in the mix is taken at the chosen top speed" {
  top_speed = each(4, 16)
  var studio = Studio(1, Settings { top_speed })
  studio.send(0, 4000)
  studio.run(200)
  expect studio.desk.sliders[0].speed.is_near(F64(top_speed), 1.0)
}

test "a slider stays unpowered with no mix, or within a wide tolerance" {
  var studio = Studio(1, Settings { tolerance: 100 })
  studio.send(0, 1100)
  studio.send(1, 900)
  studio.run(1000)
  expect studio.powered_ticks == [0; 16]
}

test "a lone spike doesn't wake a resting slider, even in its first reading" {
  spike = each(0, 4095)
  var studio = Studio(1)
  studio.send(0, 1012)
  for now in 0..600 {
    var readings = studio.desk.read()
    if now % 3 == 0 { readings[0].position = spike }
    studio.tick(readings)
  }

  expect studio.powered_ticks[0] == 0
}

test "clearing its targets stops a slider partway, and lets a mix start from any time" {
  var studio = Studio(1)
  studio.send(0, 4000, after: 9000)
  studio.run(200)
  expect studio.powers[0] > 0

  studio.driver.clear_targets(0)
  studio.run(1)
  expect studio.powers[0] == 0

  studio.send(0, 500)
  studio.run(700)
  expect studio.distance(0, 500) <= 12.0
}

test "a push is dropped if the mix comes back before the slider has moved" {
  var studio = Studio(1)
  studio.run(100)
  studio.send(0, 3000)
  studio.run(10)
  expect studio.powers[0] > 0

  studio.send(0, 1005)
  studio.run(300)
  expect studio.powered_ticks[0] == 10 and studio.distance(0, 1000) == 0.0
}

test "a push is dropped as soon as the mix is back within a wide tolerance" {
  var studio = Studio(1, Settings { tolerance: 100 })
  studio.run(100)
  studio.send(0, 3000)
  studio.run(10)
  studio.send(0, 1095)
  studio.run(300)
  expect studio.powered_ticks[0] == 10 and studio.distance(0, 1000) == 0.0
}

test "a slider that jams within tolerance of its target is switched off within 60 ms" (seed: Int) {
  var studio = Studio(seed)
  studio.send(0, 1500)
  dirt = each(1488.0, 1494.0)
  while studio.desk.sliders[0].position < dirt { studio.run(1) }
  studio.desk.sliders[0].mechanics = jam
  studio.run(60)

  powered = studio.powered_ticks[0]
  studio.run(600)
  expect studio.powered_ticks[0] == powered
}
