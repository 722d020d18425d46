test "the first clock sings when it matches, and advances" {
  expect may_sing(true, 3, 3) and not may_sing(true, 3, 4)
  expect after_singing(true, 3, 5) == 4
}

test "every other clock sings when it differs, and copies" {
  expect may_sing(false, 3, 4) and not may_sing(false, 3, 3)
  expect after_singing(false, 4, 5) == 4
}

test "the first counter goes round to 0" {
  expect after_singing(true, 4, 5) == 0
  expect after_singing(true, 0xffff_fffe, 0xffff_ffff) == 0
}

test "the first clock follows the last" {
  expect previous_clock(0, 4) == 3 and previous_clock(3, 4) == 2
  expect next_clock(3, 4) == 0 and next_clock(2, 4) == 3
  expect previous_clock(0, 1) == 0 and next_clock(0, 1) == 0
}
