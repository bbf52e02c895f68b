expect Options {}.problem() is none
expect Options { modulus: 1 << 32 }.problem() is none
expect Options { modulus: 3, window: 1, max_behind: 1, max_ahead: 1 }.problem() is none

expect Options { modulus: (1 << 32) + 1 }.problem() == :modulus_too_large
expect Options { window: 0 }.problem() == :no_window
expect Options { window: 101 }.problem() == :max_behind_inside_window
expect Options { max_ahead: 0 }.problem() == :no_room_ahead
expect Options { modulus: 3_100 }.problem() == :limits_overlap
expect Options { modulus: Int.min_value() }.problem() == :limits_overlap
expect Options { max_ahead: Int.max_value() }.problem() == :limits_overlap

expect Options { deadline: 0s, baseline_span: 1 }.problem() is none
expect Options { deadline: -1us }.problem() == :negative_deadline
expect Options { baseline_span: 0 }.problem() == :no_baseline_span
expect Options { baseline_age: 1us }.problem() is none
expect Options { baseline_age: 0s }.problem() == :no_baseline_age
expect Options { baseline_age: -1us }.problem() == :no_baseline_age

test "the limits on numbers are checked first, then the deadline, the span and the age" {
  options = Options { deadline: -1us, baseline_span: -1, baseline_age: 0s }
  expect options.problem() == :negative_deadline
  expect Options { ..options, modulus: 3_100 }.problem() == :limits_overlap
  expect Options { baseline_span: 0, baseline_age: 0s }.problem() == :no_baseline_span
}

test "a number is extended across the wrap" {
  expect Options {}.extend(65_535, 0) == 65_536
  expect Options {}.extend(2, 65_534) == -2
  expect Options {}.extend(7, 7) == 7
}

test "a jump is huge once it's past a limit" {
  expect Options {}.extend(5_000, 8_000) == 8_000
  expect Options {}.extend(5_000, 8_001) is none
  expect Options {}.extend(5_000, 4_900) == 4_900
  expect Options {}.extend(5_000, 4_899) is none
}

test "the extended number is the one within the limits that wraps to the sequence number" {
  options = Options { modulus: 10, window: 2, max_behind: 3, max_ahead: each(1..7) }
  for highest in 0..30 {
    for sequence in 0..10 {
      var expected: Int? = none
      for number in highest - 3..=highest + options.max_ahead {
        if number.floor_mod(10) == sequence { expected = number }
      }

      expect options.extend(highest, sequence) == expected
    }
  }
}
