// What a refused call tells the user.

import faders { Driver }
import ./scene { targets_of }

// Makes four calls that have to be refused, and returns their messages.
fn refusals(edit driver: Driver) -> List<Text> {
  var messages = List<Text>()
  driver.load_mix(0, []) catch e { messages.push("{e}") }
  driver.load_mix(0, targets_of([(5, 0), (4, 0)])) catch e { messages.push("{e}") }
  driver.undo() catch e { messages.push("{e}") }
  driver.retime(25, 24) catch e { messages.push("{e}") }
  messages
}

test "each refusal gives its own reason, unless the driver is playing" {
  var driver = Driver()
  driver.load_mix(0, targets_of([(0, 0), (1 << 48, 4095)]))
  expect refusals(edit driver) == [
    "a mix needs at least one target",
    "a target at tick 4 can't follow the one at tick 5",
    "there's no pass to undo",
    "a target or the playhead would go past the end of time",
  ]

  driver.play()
  expect refusals(edit driver) == ["that can't be done while playing"; 4]
}
