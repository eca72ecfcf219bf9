import ../fixtures { tank_with }
import ../rules/sand { Sand }

// A bubble whose top is at y = 48, with a stack on it that's iron below and chalk above.
fn tank_with_stack(top: Int) -> Tank {
  var tank = tank_with((x, y) => match (x, y) {
    (50, 40..=47) => Sand.iron
    (50, 0..=39) if y >= top => Sand.chalk
    else => none
  })

  expect tank.blow_in(Bubble { x: 50, y: 58, radius: 10 })
  tank
}

const risen = Bubble { x: 50, y: 57, radius: 10 }

test "a rising bubble lifts the stack that's on it, and its layers stay in order" {
  var tank = tank_with_stack(30)
  make_room(edit tank, 0, risen, :push)
  expect [47, 46, 39, 38, 29, 28].map(y => tank.at(50, y))
    == [:water, :grain(:iron), :grain(:iron), :grain(:chalk), :grain(:chalk), :water]
}

test "a stack that reaches the frame isn't lifted" {
  var tank = tank_with_stack(0)
  make_room(edit tank, 0, risen, :push)
  expect tank.at(50, 46) == :grain(:iron) and tank.at(50, 39) == :grain(:chalk)
}

test "a grain that can't be pushed straight up is pushed aside" {
  var tank = tank_with((x, y) => if x == 53 and y <= 47 { Sand.iron } else { none })
  expect tank.blow_in(Bubble { x: 50, y: 58, radius: 10 })
  make_room(edit tank, 0, risen, :push)
  expect tank.at(53, 47) == :water and tank.at(54, 47) == :grain(:iron)
}

test "a bubble that digs gets by under sand that's packed against the frame" {
  effort = each(Effort.push, Effort.dig)
  bubble = Bubble { x: 50, y: 58, radius: 10 }
  var tank = tank_with((x, y) => if x < 100 and y < 58 and not bubble.covers(x, y) {
    Sand.iron
  } else {
    none
  })

  expect tank.blow_in(bubble)
  next = Bubble { ..bubble, x: 51 }
  make_room(edit tank, 0, next, effort)
  expect tank.reshape(0, next) == (effort == :dig)
}
