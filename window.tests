// Returns a window that has an on-time number in every place.
fn full_window(size: Size) -> Window {
  var window = Window.new(size)
  for _ in 1..size { window.slide_into_spare(:on_time) }
  window
}

test "a place has no number until one slides in, or is added below the lowest" {
  var window = Window.new(4)
  expect window.status(0) == :on_time and window.status(1) is none and window.status(-1) is none
  window.add_hole_below()
  expect window.status(1) == :hole and window.status(2) is none
  window.slide_into_spare(:overdue)
  expect window.spare_places() == 1 and window.status(3) is none
  expect window.settle_next() is none and window.settle_next() == :hole
}

test "a hole or an overdue number is dropped after as many slides as the window has numbers" {
  size = each(1, 2, 63, 64, 65, 200)
  status = each(Status.hole, Status.overdue)
  var window = full_window(size)
  expect window.slide(status) == :on_time
  for behind in 1..size {
    expect window.slide(:on_time) == :on_time
    expect window.status(behind) == status
  }

  expect window.slide(:on_time) == status
  expect window.status(0) == :on_time and window.status(size) is none
}

test "a settled number keeps its status until it's dropped" {
  var window = full_window(3)
  for status in [Status.hole, :overdue, :hole] { _ = window.slide(status) }
  expect window.settle_next() == :hole and window.settle_next() == :overdue
  expect window.unsettled == 1 and window.status(2) == :hole and window.status(1) == :overdue
  for _ in 0..2 { window.slide_into_spare(:on_time) }
  expect window.unsettled == 3 and window.slide(:on_time) == :hole
}

type Behind = Int where 0 <= it < 5
type Step = slide(Status) | set(Behind, Status)

test "it behaves like a list that's shifted" (steps: List<Step>) {
  var window = full_window(5), model = List.filled(5, Status.on_time)
  for step in steps {
    match step {
      :slide(status) => {
        model.insert(0, status)
        expect window.slide(status) == model.pop()
      }
      :set(behind, status) => {
        model[behind] = status
        window.set(behind, status)
      }
    }

    for behind, status in model { expect window.status(behind) == status }
  }
}

test "its memory stays at a bit for each number, or two with overdue ones, however far it slides" {
  var window = full_window(128)
  for _ in 0..100_000 { _ = window.slide(:hole) }
  expect window.holes.key().size == 2 and window.overdue.key().size == 0
  for _ in 0..100_000 { _ = window.slide(:overdue) }
  expect window.overdue.key().size == 2
}
