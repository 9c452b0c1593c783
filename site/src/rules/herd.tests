fn collar(bell: Bell, cow: Size) -> Collar { Collar { bell, cow } }

const three_cows: List<(Farm, Spot)> = [(:rowan, :out(0)), (:larch, :out(1)), (:larch, :home)]

test "a bell can go to any cow without one, even at home" {
  var herd = Herd(three_cows, [collar(:great, 0), collar(:little, 1)])
  herd.transfer(collar(:great, 2))
  expect [0, 1, 2].map(cow => herd.bell_on(cow)) == [none, some(:little), some(:great)]
}

test "a transfer needs a real bell and a cow without one" {
  var herd = Herd(three_cows, [collar(:great, 0), collar(:little, 1)])
  expect herd.transfer(collar(:great, 0)) fails :already_belled
  expect herd.transfer(collar(:great, 1)) fails :already_belled
  expect herd.transfer(collar(:middle, 2)) fails :no_such_bell
  expect herd.transfer(collar(:great, 3)) fails :no_such_cow
}

test "a herd can't start out against the rules" {
  expect Herd([(:rowan, :out(4)), (:larch, :out(4))], []) fails :place_taken
  expect Herd(three_cows, [collar(:great, 3)]) fails :no_such_cow
  expect Herd(three_cows, [collar(:great, 0), collar(:little, 0)]) fails :already_belled
  expect Herd(three_cows, [collar(:great, 0), collar(:great, 1)]) fails :bell_in_use
}
