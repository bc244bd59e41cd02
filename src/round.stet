// A game as it's being played: the luck of the deal, and the plans that wait for dusk.
import ./day { Plan, Seat, max_mats, min_mats }
import ./game { Belch, Game, least_belch, most_belch }
import ./sea { Sea }

pub type Round { pub readonly game: Game, plans: List<Plan?> }
  claim @plans.size == @game.mats()
  claim every seat, chosen in @plans {
    if chosen is some(plan) and plan.hint is some(hint) {
      hint.to < @plans.size and hint.to != seat
    }
  }

pub fn Round.deal(sea: Sea, mats: Int) -> Round {
  require min_mats <= mats <= max_mats

  var iron = List<Size>()
  for _ in 0..mats { iron.push(random_between(sea.least_iron, sea.most_iron)) }
  Round { game: Game.new(sea, iron), plans: List.filled(mats, none) }
}

fn random_between(least: Int, most: Int) -> Int {
  require least <= most
  claim least <= result <= most

  least + Random.below(most - least + 1)
}

pub fn Round.plan_of(self, seat: Seat) -> Plan? { @plans[seat] }

// A mat may change its plan until the last one has chosen.
pub fn Round.choose(edit self, seat: Seat, plan: Plan) {
  require if plan.hint is some(hint) { hint.to < @plans.size and hint.to != seat }

  // Choosing changes nothing that anyone is shown of the sea.
  claim @game == old @game

  @plans[seat] = plan
}

// Returns false, and does nothing, if someone has yet to choose.
pub fn Round.end_day(edit self) -> Bool {
  claim result == (old @plans).all(plan => plan is not none)
  claim if not result { self == old self }

  var plans = List<Plan>(), belches = List<Belch>()
  for seat, plan in @plans {
    invariant plans.size == seat and every done, chosen in plans { @plans[done] == chosen }

    plans.push(plan else return false)
    belches.push(random_between(least_belch, most_belch(@game.sea)))
  }

  @game.dusk(plans, belches)
  @plans = List.filled(plans.size, none)
  true
}

pub fn Round.call_off(edit self) { @game.call_off() }
