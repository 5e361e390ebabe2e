test "noise isn't taken for a breakaway, even if the origin is off as well" {
  push = Push(998.5, :up, none)
  expect push.breakaway(1004, none) is none
  expect push.breakaway(990, none) is none
  expect push.breakaway(1006, none) is not none
}

test "noise isn't taken for a hand that pushes back" {
  push = Push(2999.8, :down, none)
  expect not push.is_resisted(3006, none)
  expect push.is_resisted(3009, none)
}

test "a push starts just under what's been learned" {
  var push = Push(1000.0, :down, Friction { sticking: 400.0, sliding: 300.0 })
  expect push.rise(0) == -340.0
  expect push.rise(-340) == -344.0
}

test "a push gives up once it's well over what's been learned" {
  learned = Friction { sticking: 200.0, sliding: 150.0 }
  var push = Push(1000.0, :up, learned), power: Power = 0
  while not push.is_resisted(1000, learned) { power = push.rise(power).to_int_clamped(0, 1000) }
  expect power == 354
}

test "one odd move shifts what's been learned only halfway" {
  known = Friction { sticking: 200.0, sliding: 150.0 }
  odd = Friction { sticking: 400.0, sliding: 50.0 }
  expect learn(known, odd) == Friction { sticking: 300.0, sliding: 100.0 }
}
