const two_people = [false, false]

test "the day ends only once everyone has chosen, with each mat's latest plan" {
  var round = Round.deal(:shallows, two_people)
  before = round.game.view(1).iron[0] else panic("a friend's iron is shown")
  round.choose(0, Plan { made: 5 })
  round.choose(0, Plan { made: 2 })
  expect not round.end_day(two_people)

  round.choose(1, Plan { made: 0 })
  expect round.end_day(two_people)
  expect round.game.view(1).iron[0] == before - 2
  expect round.plan_of(0) is none and round.plan_of(1) is none
}

test "a bay may be dealt any iron in its sea's range, whatever the others hold" {
  var deals = Set<List<Size?>>()
  for _ in 0..3000 {
    deals.add(Round.deal(:shallows, [false; 3]).game.view(0).iron)
  }

  expect deals.size == 9 * 9
}

test "a belch is anything from 3 to the most iron in its sea" {
  var belches = Set<Size?>()
  for _ in 0..2000 {
    var round = Round.deal(:shallows, two_people)
    while not round.game.view(0).was_refilled {
      round.choose(0, Plan { made: 5 })
      round.choose(1, Plan { made: 0 })
      expect round.end_day(two_people)
    }

    belches.add(round.game.view(1).iron[0])
  }

  expect belches == Set.of(List.filled_by(16, at => Size.of(3 + at)))
}

test "a wild mat has chosen as each morning begins, and the day waits for the person" {
  var round = Round.deal(:shallows, [false, true])
  for day in 1..=5 {
    plan = round.plan_of(1) else panic("the wild mat hasn't chosen")
    expect plan.is_wild and plan.hint?.to == if day <= 2 { 0 } else { none }
    expect not round.end_day([false, true])

    round.choose(0, Plan { made: 0 })
    expect round.end_day([false, true])
  }

  expect round.game.ending == :out_of_days
}
