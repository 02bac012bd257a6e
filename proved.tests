import ./regions { Region }

test "moving back doesn't panic on an offset that can't be negated" {
  expect move_and_return(Region.empty(), Int.min_value(), 0) == Region.empty()
  expect move_and_return(Region.empty(), 0, Int.min_value()) == Region.empty()
}
