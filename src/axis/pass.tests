test "a bearing is only reached exactly and in order, along with its repeats" {
  var pass = Pass { positions: [10, 10, 20, 10] }
  for (found_at, reached) in [(20, 0), (11, 0), (370, 0), (10, 2), (10, 2), (20, 3), (10, 4)] {
    expect not pass.is_finished()
    pass.reach(found_at)
    expect pass.reached == reached
  }

  pass.reach(10)
  expect pass.is_finished()
}
