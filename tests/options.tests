// The default options, and which are refused.

import linkmeter { Meter, Options }

expect Options {} == Options { modulus: 65_536, window: 64, max_behind: 100, max_ahead: 3_000 }
expect Options {}.deadline is none and Options {}.baseline_span == 500

expect Meter.new(Options {}) succeeds
expect Meter.new(Options { modulus: 1 << 32 }) succeeds
expect Meter.new(Options { modulus: 3, window: 1, max_behind: 1, max_ahead: 1 }) succeeds

expect Meter.new(Options { modulus: (1 << 32) + 1 }) fails :modulus_too_large
expect Meter.new(Options { window: 0 }) fails :no_window
expect Meter.new(Options { window: 101 }) fails :max_behind_inside_window
expect Meter.new(Options { max_ahead: 0 }) fails :no_room_ahead
expect Meter.new(Options { modulus: 3_100 }) fails :limits_overlap
expect Meter.new(Options { modulus: Int.min_value() }) fails :limits_overlap
expect Meter.new(Options { max_ahead: Int.max_value() }) fails :limits_overlap

expect Meter.new(Options { deadline: 0s, baseline_span: 1 }) succeeds
expect Meter.new(Options { deadline: -1us }) fails :negative_deadline
expect Meter.new(Options { baseline_span: 0 }) fails :no_baseline_span
expect Meter.new(Options { baseline_age: 1us }) succeeds
expect Meter.new(Options { baseline_age: 0s }) fails :no_baseline_age
expect Meter.new(Options { baseline_age: -1us }) fails :no_baseline_age

test "the limits on numbers are checked first, then the deadline, the span and the age" {
  options = Options { deadline: -1us, baseline_span: -1, baseline_age: 0s }
  expect Meter.new(options) fails :negative_deadline
  expect Meter.new(Options { ..options, modulus: 3_100 }) fails :limits_overlap
  expect Meter.new(Options { baseline_span: 0, baseline_age: 0s }) fails :no_baseline_span
}

fn refusal(options: Options) -> Text? {
  _ = Meter.new(options) catch e { return "{e}" }
  none
}

test "each refusal says what to change, until the options are accepted" {
  var options = Options {
    modulus: (1 << 32) + 1,
    window: 0,
    max_behind: -1,
    max_ahead: 0,
    deadline: -1us,
    baseline_span: 0,
    baseline_age: 0s,
  }

  expect refusal(options) == "modulus can't be more than 2^32"
  options.modulus = 1
  expect refusal(options) == "window has to be at least 1"
  options.window = 1
  expect refusal(options) == "max_behind has to be at least window"
  options.max_behind = 1
  expect refusal(options) == "max_ahead has to be at least 1"
  options.max_ahead = 1
  expect refusal(options) == "max_behind + max_ahead has to be less than modulus"
  options.modulus = 3
  expect refusal(options) == "deadline can't be negative"
  options.deadline = 0s
  expect refusal(options) == "baseline_span has to be at least 1"
  options.baseline_span = 1
  expect refusal(options) == "baseline_age has to be more than zero"
  options.baseline_age = 1us
  expect refusal(options) is none
}
