// The default options, and which are refused.

import linkmeter { Meter, Options }

expect Options {} == Options { modulus: 65_536, window: 64, max_behind: 100, max_ahead: 3_000 }
expect Options {}.deadline is none and Options {}.baseline_span == 500

expect Meter.new(Options {}) succeeds
expect Meter.new(Options { modulus: 1 << 32 }) succeeds
expect Meter.new(Options { modulus: 3, window: 1, max_behind: 1, max_ahead: 1 }) succeeds

expect Meter.new(Options { modulus: (1 << 32) + 1 }) fails :modulus_too_large
expect Meter.new(Options { window: 0 }) fails :no_window
expect Meter.new(Options { window: 101 }) fails :max_behind_inside_window
expect Meter.new(Options { max_ahead: 0 }) fails :no_room_ahead
expect Meter.new(Options { modulus: 3_100 }) fails :limits_overlap
expect Meter.new(Options { modulus: Int.min_value() }) fails :limits_overlap
expect Meter.new(Options { max_ahead: Int.max_value() }) fails :limits_overlap

expect Meter.new(Options { deadline: 0s, baseline_span: 1 }) succeeds
expect Meter.new(Options { deadline: -1us }) fails :negative_deadline
expect Meter.new(Options { baseline_span: 0 }) fails :no_baseline_span
expect Meter.new(Options { baseline_age: 1us }) succeeds
expect Meter.new(Options { baseline_age: 0s }) fails :no_baseline_age
expect Meter.new(Options { baseline_age: -1us }) fails :no_baseline_age

test "the limits on numbers are checked first, then the deadline, the span and the age" {
  options = Options { deadline: -1us, baseline_span: -1, baseline_age: 0s }
  expect Meter.new(options) fails :negative_deadline
  expect Meter.new(Options { ..options, modulus: 3_100 }) fails :limits_overlap
  expect Meter.new(Options { baseline_span: 0, baseline_age: 0s }) fails :no_baseline_span
}
