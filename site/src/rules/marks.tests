fn marks_at(columns: [Int]) -> Marks {
  var marks = Marks()
  for x in columns { expect marks.tap(x) is none }
  marks
}

test "a tap sets a mark, unless it's too near another or would be the fifth" {
  var marks = marks_at([100, 250, 400])
  expect marks.tap(159) == some(:too_near) and marks.tap(41) == some(:too_near)
  expect marks.tap(160) is none
  expect marks.tap(520) == some(:too_many) and marks.tap(430) == some(:too_many)
  expect marks.columns == [100, 250, 400, 160]
}

test "a tap within 20 of a mark removes it, and the others keep their order" {
  var marks = marks_at([400, 100, 250, 0])
  expect marks.tap(121) is not none and marks.tap(79) is not none
  expect marks.tap(each(80, 100, 120)) is none
  expect marks.columns == [400, 250, 0]
}
