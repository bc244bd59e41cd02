fn Game.make(edit self, first: day.Oxygen, second: day.Oxygen) {
  @dusk([Plan { made: first }, Plan { made: second }], [7, 4])
}

test "mats who fizz on the same day win, even with days to spare" {
  var game = Game.new(:shallows, [10, 12])
  game.make(5, 5)
  game.make(5, 5)
  expect game.ending is none and game.record() is none

  game.make(1, 3)
  expect game.ending == :won
  expect game.record()?.iron_left == [0, 0]
}

test "a mat who fizzes alone gets fresh iron, and can still win" {
  var game = Game.new(:shallows, [10, 18])
  for _ in 0..3 { game.make(5, 5) }
  expect game.ending is none
  expect game.view(1).iron == [7, none]
  expect game.view(0) == View {
    sea: :shallows,
    seat: 0,
    days_played: 3,
    iron: [none, 3],
    soaked: 0,
    was_refilled: true,
    yesterday: [Sighting { hint: none, fizzed: true }, Sighting { hint: none, fizzed: false }],
  }

  game.make(5, 0)
  game.make(5, 5)
  expect game.ending == :won
}

test "the sea is lost when its days run out" {
  var game = Game.new(:shallows, [10, 18])
  for _ in 0..4 { game.make(2, 2) }
  expect game.ending is none

  game.make(5, 5)
  expect game.ending == :out_of_days
}

test "a sea that's called off has a record of the days so far" {
  var game = Game.new(:lagoon, [10, 24])
  game.make(1, 2)
  game.call_off()
  expect game.record() is some(Record { ending: :called_off, layers: [_], iron_left: [9, 22], .. })
}

test "the ocean's tide turns each day" {
  var game = Game.new(:ocean, [20, 20, 20, 20])
  rest = Plan { made: 0 }
  plans = [rest, rest, Plan { made: 3, hint: Hint { to: 0, bubbles: 3 } }, rest]
  game.dusk(plans, [3, 3, 3, 3])
  expect game.view(2).iron == [19, 18, none, 20]

  game.dusk(plans, [3, 3, 3, 3])
  expect game.view(2).iron == [18, 18, none, 18]
}
