const most = Money.units(Int.max_value())

test "a sum is too large only if its final value is" {
  expect add_up([most, most, -most]) == most
  expect add_up([most, 0.01]) fails TooLarge {}
  expect add_up([-most, -most]) fails TooLarge {}
  expect add_up([most, most, none]) is none
}

test "no costs add up to zero" { expect add_up([]) == 0 }
