// A game as it's being played: the luck of the deal, and the plans that wait for dusk.
import ./day { Plan, Seat, max_mats, min_mats }
import ./game { Belch, Game, least_belch, most_belch }
import ./sea { Sea }

pub type Round { pub readonly game: Game, plans: List<Plan?> }
  claim @plans.size == @game.mats()
  claim every seat, chosen in @plans {
    if chosen is some(plan) and plan.hint is some(hint) {
      hint.to < @plans.size and hint.to != seat
    }
  }

pub fn Round.deal(sea: Sea, mats: Int) -> Round {
  require min_mats <= mats <= max_mats
  claim result.game.sea == sea and result.game.mats() == mats
  claim result.game.ending is none and result.game.days_played() == 0
  claim every plan in result.plans { plan is none }

  // Each bay has a draw of its own over the whole range, so the others' iron tells nothing of it.
  claim Random.below.calls.size == mats
  claim every seat, draw in Random.below.calls {
    draw.args.n == sea.most_iron - sea.least_iron + 1
      and draw.result == result.game.iron_at(seat) - sea.least_iron
  }

  var iron = List<Size>()
  for _ in 0..mats { iron.push(random_between(sea.least_iron, sea.most_iron)) }
  Round { game: Game.new(sea, iron), plans: List.filled(mats, none) }
}

fn random_between(least: Size, most: Size) -> Int {
  require least <= most
  claim least <= result <= most

  least + Random.below(most - least + 1)
}

pub fn Round.plan_of(self, seat: Seat) -> Plan? {
  proved require seat < @game.mats()

  @plans[seat]
}

pub fn Round.who_has_chosen(self) -> List<Bool> {
  claim result.size == @plans.size
  claim every seat, plan in @plans { result[seat] == (plan is not none) }

  @plans.map(plan => plan is not none)
}

// A mat may change its plan until the last one has chosen.
pub fn Round.choose(edit self, seat: Seat, plan: Plan) {
  proved require seat < @game.mats()
  require if plan.hint is some(hint) { hint.to < @plans.size and hint.to != seat }

  // Choosing changes nothing that anyone is shown of the sea.
  claim @game == old @game
  claim every other, chosen in @plans {
    if other == seat { chosen == plan } else { chosen == (old @plans)[other] }
  }

  @plans[seat] = plan
}

// Returns false, and does nothing, if someone has yet to choose.
pub fn Round.end_day(edit self) -> Bool {
  proved require @game.ending is none
  claim result == (old @plans).all(plan => plan is not none)
  claim if not result { self == old self }

  // The day is played once, with each mat's latest plan, and no plan carries over.
  claim if result {
    @game.days_played() == (old @game).days_played() + 1 and every seat, chosen in old @plans {
      @game.last_plan(seat) == chosen and @plans[seat] is none
    }
  }

  // Like the deal, each belch is a draw of its own over the whole range.
  claim if result {
    Random.below.calls.size == @plans.size and every seat, draw in Random.below.calls {
      draw.args.n == @game.sea.most_iron - 2
        and if @game.has_fizzed(seat) and @game.ending != :won {
          draw.result == @game.iron_at(seat) - 3
        }
    }
  }

  var plans = List<Plan>(), belches = List<Belch>()
  for seat, plan in @plans {
    invariant plans.size == seat and every done, chosen in plans { @plans[done] == chosen }
    invariant belches.size == seat and Random.below.calls.size == seat
    invariant every done, draw in Random.below.calls { draw.result == belches[done] - 3 }

    plans.push(plan else return false)
    belches.push(random_between(least_belch, most_belch(@game.sea)))
  }

  @game.dusk(plans, belches)
  @plans = List.filled(plans.size, none)
  true
}

pub fn Round.call_off(edit self) {
  proved require @game.ending is none

  @game.call_off()
}
