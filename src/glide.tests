import random
import /simulation { Mechanics, Slider }

fn Glide.drive(edit self, edit slider: Slider, goal: Goal, top_speed: Speed) {
  // This rig has no limit on how fast its power builds.
  power = @steer(goal, top_speed, 1000).to_int_clamped(-1000, 1000)
  slider.advance(power)
  @observe(slider.read().position, power, may_show_hold_up: false)
}

// It has just come unstuck, as a glide expects.
fn any_slider(seed: Int) -> Slider {
  var rng = random.new(seed)
  var slider = Slider(998, Mechanics.draw(edit rng), seed)
  while slider.speed < 1.0 {
    slider.advance((slider.mechanics.sticking * 1.2).to_int_clamped())
  }

  slider
}

test "a glide keeps near its top speed, and arrives without overshooting" (
  seed: Int,
  top_speed: Speed,
) {
  var slider = any_slider(seed)
  var glide = Glide(1000, :up, 1.0, slider.mechanics.sliding)
  goal = Goal { now: 3000, ahead: 3000 }
  for _ in 0..2000 / top_speed + 200 {
    glide.drive(edit slider, goal, top_speed)
    expect slider.speed < F64(top_speed) + 1.5
    expect slider.position < 3008.0
    if glide.is_over(goal) { break }
  }

  expect glide.is_over(goal)
  expect (slider.position - 3000.0).abs() < 6.0
}

test "a glide follows a ramp within tolerance, and corrects a wrong guess at the friction" (
  seed: Int,
) {
  var slider = any_slider(seed)
  var glide = Glide(1000, :up, 1.0, 150.0)
  for now in 0..600 {
    glide.drive(edit slider, Goal { now: 1000 + 4 * now, ahead: 1000 + 4 * (now + lead_ticks) }, 12)
    if now > 250 {
      expect (slider.position - F64(1000 + 4 * (now + 1))).abs() < 12.0
    }
  }

  expect (glide.sliding_friction / slider.mechanics.sliding - 1.0).abs() < 0.25
}

test "a load that friction can't explain is resistance, whether it holds back or pulls along" {
  (load, is_resisted) = each((-81.0, true), (-80.0, false), (400.0, false), (401.0, true))
  expect Glide(1000, :up, 1.0, load).is_resisted(400.0) == is_resisted
}

test "an error is resistance once it's over 40 counts and a tick's travel" {
  (error, is_resisted) = each((56.0, false), (57.0, true), (-56.0, false), (-57.0, true))
  var glide = Glide(1000, :up, 16.0, 150.0)
  glide.observed.position -= error
  expect glide.is_resisted(400.0) == is_resisted
}
