fn fates(layer: Layer) -> List<(Int, Int)> {
  layer.bands.map(band => (Int(band.rusted), Int(band.escaped)))
}

test "a hint comes out of its sender's oxygen, and rusts the friend's iron" {
  plans = [Plan { made: 5, hint: Hint { to: 1, bubbles: 3 } }, Plan { made: 1 }]
  expect fates(settle([10, 10], plans, Current {})) == [(2, 0), (4, 0)]
}

test "a bay fizzes only with more oxygen than iron" {
  layer = settle([3, 2, 0], [Plan { made: 3 }, Plan { made: 3 }, Plan { made: 0 }], Current {})
  expect fates(layer) == [(3, 0), (2, 1), (0, 0)]
  expect layer.bands.map(band => band.fizzed()) == [false, true, false]
  expect not layer.fizzed_together()
}

test "hints alone can make a bay fizz" {
  gift = Plan { made: 3, hint: Hint { to: 0, bubbles: 3 } }
  expect fates(settle([4, 9, 9], [Plan { made: 0 }, gift, gift], Current {}))
    == [(4, 2), (0, 0), (0, 0)]
}

// What rusts in each of four bays when the first mat sends a hint, and nobody makes anything else.
fn rust_from(hint: Hint, current: Current) -> List<Int> {
  rest = Plan { made: 0 }
  layer = settle([9, 9, 9, 9], [Plan { made: hint.bubbles, hint }, rest, rest, rest], current)
  layer.bands.map(band => Int(band.rusted))
}

test "a current carries part of a hint one bay onward, and always leaves a bubble" {
  expect rust_from(Hint { to: 1, bubbles: 3 }, Current { strength: 1 }) == [0, 2, 1, 0]
  expect rust_from(Hint { to: 1, bubbles: 3 }, Current { strength: 2 }) == [0, 1, 2, 0]
  expect rust_from(Hint { to: 1, bubbles: 2 }, Current { strength: 2 }) == [0, 1, 1, 0]
  expect rust_from(Hint { to: 1, bubbles: 1 }, Current { strength: 2 }) == [0, 1, 0, 0]
}

test "a current goes around the ring either way, even back to the sender" {
  backward = Current { strength: 1, is_reversed: true }
  expect rust_from(Hint { to: 3, bubbles: 3 }, Current { strength: 1 }) == [1, 0, 0, 2]
  expect rust_from(Hint { to: 3, bubbles: 3 }, backward) == [0, 0, 1, 2]
  expect rust_from(Hint { to: 1, bubbles: 3 }, backward) == [1, 2, 0, 0]
}
