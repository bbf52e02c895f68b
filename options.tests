expect Options {}.problem() is none
expect Options { modulus: 1 << 32 }.problem() is none
expect Options { modulus: 3, window: 1, max_behind: 1, max_ahead: 1 }.problem() is none

expect Options { modulus: (1 << 32) + 1 }.problem() == :modulus_too_large
expect Options { window: 0 }.problem() == :no_window
expect Options { window: 101 }.problem() == :max_behind_inside_window
expect Options { max_ahead: 0 }.problem() == :no_room_ahead
expect Options { modulus: 3_100 }.problem() == :limits_overlap
expect Options { modulus: Int.min_value() }.problem() == :limits_overlap
expect Options { max_ahead: Int.max_value() }.problem() == :limits_overlap

test "an offset is measured across the wrap" {
  expect Options {}.offset(65_535, 0) == 1
  expect Options {}.offset(2, 65_534) == -4
  expect Options {}.offset(7, 7) == 0
}

test "a jump is huge once it's past a limit" {
  expect Options {}.offset(5_000, 8_000) == 3_000
  expect Options {}.offset(5_000, 8_001) is none
  expect Options {}.offset(5_000, 4_900) == -100
  expect Options {}.offset(5_000, 4_899) is none
}

test "an offset is the one step within the limits that lands on the number" {
  options = Options { modulus: 10, window: 2, max_behind: 3, max_ahead: each(1..7) }
  for highest in 0..10 {
    for sequence in 0..10 {
      var expected: Int? = none
      for step in -3..=options.max_ahead {
        if (highest + step).floor_mod(10) == sequence { expected = step }
      }

      expect options.offset(highest, sequence) == expected
    }
  }
}
