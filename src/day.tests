fn fates(layer: Layer) -> List<(Int, Int)> {
  layer.bands.map(band => (Int(band.rusted), Int(band.escaped)))
}

test "a hint comes out of its sender's oxygen, and rusts the friend's iron" {
  plans = [Plan { made: 5, hint: Hint { to: 1, bubbles: 3 } }, Plan { made: 1 }]
  expect fates(settle([10, 10], plans)) == [(2, 0), (4, 0)]
}

test "a bay fizzes only with more oxygen than iron" {
  layer = settle([3, 2, 0], [Plan { made: 3 }, Plan { made: 3 }, Plan { made: 0 }])
  expect fates(layer) == [(3, 0), (2, 1), (0, 0)]
  expect layer.bands.map(band => band.fizzed()) == [false, true, false]
  expect not layer.fizzed_together()
}

test "hints alone can make a bay fizz" {
  gift = Plan { made: 3, hint: Hint { to: 0, bubbles: 3 } }
  expect fates(settle([4, 9, 9], [Plan { made: 0 }, gift, gift])) == [(4, 2), (0, 0), (0, 0)]
}
