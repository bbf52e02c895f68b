test "a hole is dropped after as many slides as the window has bits" {
  size = each(1, 2, 63, 64, 65, 200)
  var window = Window.new(size)
  expect not window.slide(true)
  for behind in 1..size {
    expect not window.slide(false)
    expect window.is_hole(behind)
  }

  expect window.slide(false)
  expect not window.is_hole(0) and not window.is_hole(size)
}

type Behind = Int where 0 <= it < 5
type Step = slide(Bool) | set_hole(Behind, Bool)

test "it behaves like a list that's shifted" (steps: List<Step>) {
  var window = Window.new(5), model = List.filled(5, false)
  for step in steps {
    match step {
      :slide(is_hole) => {
        model.insert(0, is_hole)
        expect window.slide(is_hole) == model.pop()
      }
      :set_hole(behind, is_hole) => {
        model[behind] = is_hole
        window.set_hole(behind, is_hole)
      }
    }

    expect List.filled_by(5, behind => window.is_hole(behind)) == model
  }
}

test "its memory stays at a bit for each number, however far it slides" {
  var window = Window.new(128)
  for _ in 0..100_000 { _ = window.slide(true) }
  expect window.holes.key().size == 2
}
