import ./day { Hint, Plan }
import ./game { Game }

const names: List<Text> = ["ann", "bob", "cy"]

test "a morning shows the others' iron, and what the viewer's bay has swallowed" {
  var played = Game.new(:shallows, [17, 10, 12])
  played.dusk(
    [Plan { made: 2 }, Plan { made: 5, hint: Hint { to: 0, bubbles: 1 } }, Plan { made: 0 }],
    [3, 3, 3],
  )
  expect morning(played.view(0), names) == """

    --- Day 2 of 5 ---
      ann        ?? (your bay began with 10 to 18, and has swallowed 3 since)
      bob         6 ######
      cy         12 ############
    Make 0 to 5 oxygen, as in: make 4, or with a hint: make 4 send bob 2

    """
}

test "dusk tells each player of the hints and the fizzing, from their side" {
  var played = Game.new(:shallows, [10, 18, 18])
  gift = Plan { made: 3, hint: Hint { to: 0, bubbles: 3 } }
  played.dusk([Plan { made: 5 }, gift, gift], [8, 3, 3])
  expect dusk(played.view(0), names) == """

    Dusk falls on day 1.
      ooo bob sends YOU 3 bubbles.
      ooo cy sends YOU 3 bubbles.
      Pffft! YOU fizzed alone.
      The volcano gulps it, and belches 3 to 18 fresh iron into that bay.

    """
  expect dusk(played.view(1), names).contains("You send ann 3 bubbles.")
  expect dusk(played.view(1), names).contains("ann fizzed alone.")
  expect morning(played.view(0), names)
    .contains("?? (your bay was refilled with 3 to 18, and has swallowed 0")
  expect morning(played.view(1), names).contains("ann         8 ########\n")
}

test "players are told which way the current runs, and what it took" {
  var played = Game.new(:ocean, [20, 20, 20])
  expect morning(played.view(0), names).contains("The current runs ann > bob > cy > ann.\n")

  gift = Plan { made: 3, hint: Hint { to: 2, bubbles: 3 } }
  played.dusk([Plan { made: 0 }, gift, Plan { made: 0 }], [3, 3, 3])
  expect dusk(played.view(0), names).contains("cy 3 bubbles. The current takes 2 on to YOU.\n")
  expect morning(played.view(0), names).contains("The current runs ann > cy > bob > ann.\n")
  expect morning(played.view(0), names).contains("has swallowed 2 since")
}
