fn at(time: Int, position: Int) -> Target { Target { time, position } }

const old_mix: List<Target> = [at(0, 0), at(100, 1), at(200, 2), at(300, 3), at(400, 4)]

// One stretch, from 100 to 300, whose return starts at 150.
fn one_stretch(room: Size) -> Draft {
  var draft = Draft(room)
  expect draft.begin(at(100, 1), at(110, 900), at(260, 2))
  expect draft.extend(is_bend: true, at(111, 901), at(261, 2))
  expect draft.extend(is_bend: false, at(150, 1503), at(300, 3))
  draft
}

test "a stretch replaces the targets from its join to the end of its return" {
  expect splice(old_mix, one_stretch(4).points())
    == [at(0, 0), at(100, 1), at(110, 900), at(150, 1503), at(300, 3), at(400, 4)]
}

test "a stretch can lie before the first target, or after the last" {
  var draft = Draft(6)
  expect draft.begin(at(1, 5), at(2, 50), at(3, 5)) and draft.begin(at(7, 5), at(8, 60), at(9, 5))
  expect splice([at(5, 5)], draft.points())
    == [at(1, 5), at(2, 50), at(3, 5), at(5, 5), at(7, 5), at(8, 60), at(9, 5)]
}

test "a return runs straight, until it's over" {
  draft = one_stretch(4)
  expect [150, 200, 299, 300].map(time => draft.return_level(time)) == [1503, 1003, 13, none]
  expect Draft(4).return_level(0) is none
}

test "a new stretch cuts short a return that it joins, even at either end" {
  (join, times) = each(
    (150, [0, 100, 110, 150, 350, 500][..]),
    (200, [0, 100, 110, 150, 200, 350, 500][..]),
    (300, [0, 100, 110, 150, 300, 350, 500][..]),
    (301, [0, 100, 110, 150, 300, 301, 350, 500][..]),
  )

  var draft = one_stretch(7)
  expect draft.begin(at(join, draft.return_level(join) else 3), at(350, 77), at(500, 4))
  expect splice(old_mix, draft.points()).map(target => Int(target.time)) == times
}

test "keeping a level takes back the return, and only needs room the first time" {
  var draft = one_stretch(5)
  expect draft.keep_level(200, at(350, 3)) and draft.keep_level(250, at(400, 4))
  expect splice(old_mix, draft.points())[3..] == [at(150, 1503), at(250, 1503), at(400, 4)]
}

test "a change that there's no room for does nothing" {
  var draft = one_stretch(4)
  expect not draft.extend(is_bend: true, at(151, 0), at(301, 3))
  expect not draft.keep_level(200, at(350, 3))
  expect not draft.begin(at(150, 1503), at(350, 77), at(500, 4))
  expect draft.points() == one_stretch(4).points()
}
