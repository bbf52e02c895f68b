test "a steady swing is reached exactly, and then dies away" {
  var jitter = Jitter.new()
  for n in 0..400 {
    jitter.add(if n % 2 == 0 { 30ms } else { 35ms })
  }

  expect jitter.estimate() == 5ms
  for _ in 0..400 { jitter.add(35ms) }
  expect jitter.estimate() == 0s
}

test "it's within a microsecond of the RFC's formula" (transits: List<i32>) {
  var jitter = Jitter.new(), exact = 0.0
  for at, transit in transits {
    jitter.add(Int(transit) * 1us)
    if at > 0 {
      exact += ((F64(transit) - F64(transits[at - 1])).abs() - exact) / 16.0
    }

    expect (F64(jitter.estimate().micros()) - exact).abs() <= 1.0
  }
}

test "the wildest times don't overflow" {
  longest = Duration.from_ms(Int.max_value())
  var jitter = Jitter.new()
  for n in 0..1_000 {
    jitter.add(if n % 2 == 0 { longest } else { -longest })
  }

  expect jitter.estimate() == longest
}
