test "a number is extended across the wrap" {
  expect Options {}.extend(65_535, 0) == 65_536
  expect Options {}.extend(2, 65_534) == -2
  expect Options {}.extend(7, 7) == 7
}

test "a jump is huge once it's past a limit" {
  expect Options {}.extend(5_000, 8_000) == 8_000
  expect Options {}.extend(5_000, 8_001) is none
  expect Options {}.extend(5_000, 4_900) == 4_900
  expect Options {}.extend(5_000, 4_899) is none
}

test "the extended number is the one within the limits that wraps to the sequence number" {
  options = Options { modulus: 10, window: 2, max_behind: 3, max_ahead: each(1..7) }
  for highest in 0..30 {
    for sequence in 0..10 {
      var expected: Int? = none
      for number in highest - 3..=highest + options.max_ahead {
        if number.floor_mod(10) == sequence { expected = number }
      }

      expect options.extend(highest, sequence) == expected
    }
  }
}
