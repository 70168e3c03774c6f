test "released blocks can't be had until the commit" {
  var space = Space.new(10), first = List<Run>(), second = List<Run>()
  space.allocate(edit first, 6)
  space.commit()
  space.release(first)
  expect space.allocate(edit second, 3) fails :no_space
  expect not space.take_exactly(first[0]) and space.free_after_commit() == 8
  space.commit()
  space.allocate(edit second, 8)
  expect second == [Run { start: 2, count: 8 }]
}

test "rolling back returns what was taken, and keeps what was released in use" {
  var space = Space.new(10)
  expect space.take_exactly(Run { start: 7, count: 1 })
  space.commit()
  space.release([Run { start: 7, count: 1 }])
  expect space.allocate_from_end(3) == [Run { start: 8, count: 2 }, Run { start: 6, count: 1 }]
  space.roll_back()
  expect space.free.runs() == [Run { start: 2, count: 5 }, Run { start: 8, count: 2 }]
}
