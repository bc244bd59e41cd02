// A game as it's being played: the luck of the deal, what each seat has been shown, and the plans
// that wait for dusk.
import ./custom
import ./day { Plan, Seat, max_mats, min_mats }
import ./diary { Diary }
import ./game { Belch, Game, least_belch, most_belch }
import ./sea { Sea }

// `dawn` is when this morning began.
pub type Round {
  pub readonly game: Game,
  pub readonly dawn: MonotonicTime,
  diaries: Frozen<List<Diary>>,  // Every command copies the round, and these only change at dawn.
  plans: List<Plan?>,
}
  claim @plans.size == @game.mats() and @diaries.size == @game.mats()
  claim every seat, diary in @diaries {
    diary.seat() == seat
      and diary.mats() == @game.mats()
      and if @game.ending is none { diary.today() == @game.view(seat) }
  }
  // A wild mat's plan is worked out from its own seat's diary, and nothing else.
  claim every seat, chosen in @plans {
    if chosen is some(plan) and plan.is_wild { plan == wild_plan(@diaries[seat]) }
  }
  claim every seat, chosen in @plans {
    if chosen is some(plan) and plan.hint is some(hint) {
      hint.to < @plans.size and hint.to != seat
    }
  }

pub fn wild_plan(diary: Diary) -> Plan { Plan { ..custom.choose(diary), is_wild: true } }

// Proofs in other modules may read these. The plans mean something once everyone has chosen.
pub spec fn Round.all_diaries(self) -> [Diary] { @diaries.value }
pub spec fn Round.all_plans(self) -> [Plan] { @plans.map(plan => plan else Plan { made: 0 }) }

// The wild mats have chosen, and the people have yet to.
pub spec fn Round.is_at_dawn(self, are_wild: [Bool]) -> Bool {
  are_wild.size == @plans.size and every seat, chosen in @plans {
    if are_wild[seat] { chosen is some(plan) and plan.is_wild } else { chosen is none }
  }
}

// `are_wild` has an item for each seat.
pub fn Round.deal(sea: Sea, are_wild: [Bool]) -> Round {
  require min_mats <= are_wild.size <= max_mats
  claim result.game.sea == sea and result.game.mats() == are_wild.size
  claim result.game.ending is none and result.game.days_played() == 0
  claim result.is_at_dawn(are_wild)

  // Each bay has a draw of its own over the whole range, so the others' iron tells nothing of it.
  claim Random.below.calls.size == are_wild.size
  claim every seat, draw in Random.below.calls {
    draw.args.n == sea.most_iron - sea.least_iron + 1
      and draw.result == result.game.iron_at(seat) - sea.least_iron
  }

  var iron = List<Size>()
  for _ in are_wild { iron.push(random_between(sea.least_iron, sea.most_iron)) }
  dealt = Game.new(sea, iron)
  diaries = List.filled_by(are_wild.size, seat => Diary.new(dealt.view(seat), are_wild))
  Round {
    game: dealt,
    dawn: Clock.monotonic(),
    plans: plans_at_dawn(diaries, are_wild),
    diaries: Frozen.of(diaries),
  }
}

fn plans_at_dawn(diaries: [Diary], are_wild: [Bool]) -> List<Plan?> {
  proved require diaries.size == are_wild.size

  List.filled_by(diaries.size, seat => if are_wild[seat] { wild_plan(diaries[seat]) } else { none })
}

fn random_between(least: Size, most: Size) -> Int {
  require least <= most
  claim least <= result <= most

  least + Random.below(most - least + 1)
}

pub fn Round.plan_of(self, seat: Seat) -> Plan? {
  proved require seat < @game.mats()

  @plans[seat]
}

pub fn Round.diary_of(self, seat: Seat) -> read Diary {
  proved require seat < @game.mats()

  @diaries[seat]
}

pub fn Round.who_has_chosen(self) -> List<Bool> {
  claim result.size == @plans.size
  claim every seat, plan in @plans { result[seat] == (plan is not none) }

  @plans.map(plan => plan is not none)
}

// A person may change their plan until the last one has chosen.
pub fn Round.choose(edit self, seat: Seat, plan: Plan) {
  proved require seat < @game.mats() and not plan.is_wild
  require if plan.hint is some(hint) { hint.to < @plans.size and hint.to != seat }

  // Choosing changes nothing that anyone is shown of the sea.
  claim @game == old @game and @dawn == old @dawn and @diaries == old @diaries
  claim every other, chosen in @plans {
    if other == seat { chosen == plan } else { chosen == (old @plans)[other] }
  }

  @plans[seat] = plan
}

// A wild mat takes over the seat. A plan that it already has stands.
pub fn Round.stand_in(edit self, seat: Seat) {
  proved require seat < @game.mats()
  claim @game == old @game and @dawn == old @dawn and @diaries == old @diaries
  claim every other, chosen in old @plans {
    @plans[other]
      == if other == seat and chosen is none { wild_plan(@diaries[seat]) } else { chosen }
  }

  if @plans[seat] is none { @plans[seat] = wild_plan(@diaries[seat]) }
}

// A person has the seat again. A plan that they chose stands, and a stand-in's is discarded.
pub fn Round.hand_back(edit self, seat: Seat) {
  proved require seat < @game.mats()
  claim @is_handed_back(old self, seat)

  if @plans[seat] is some(plan) and plan.is_wild { @plans[seat] = none }
}

// Nothing has changed, except that a plan which a wild mat chose for this seat has gone.
pub spec fn Round.is_handed_back(self, was: Round, seat: Int) -> Bool {
  @game == was.game
    and @dawn == was.dawn
    and @diaries == was.diaries
    and @plans.size == was.plans.size
    and every other, chosen in was.plans {
      @plans[other] == if other == seat and chosen?.is_wild == true { none } else { chosen }
    }
}

// Returns false, and does nothing, if someone has yet to choose.
pub fn Round.end_day(edit self, are_wild: [Bool]) -> Bool {
  proved require @game.ending is none and are_wild.size == @game.mats()
  claim result == (old @plans).all(plan => plan is not none)
  claim if not result { self == old self }

  // The day is played once, with each mat's latest plan, and no plan carries over.
  claim if result {
    @game.days_played() == (old @game).days_played() + 1
      and every seat, chosen in old @plans { @game.last_plan(seat) == chosen }
  }

  claim if result { @game.is_day_after(old @game, (old self).all_plans()) }
  claim if result and @game.ending is none { @is_at_dawn(are_wild) }
  claim if result and @game.ending is not none {
    every plan in @plans { plan is none }
  }

  // Each diary gains its seat's view of the new morning, and nothing else.
  claim if result and @game.ending is none {
    every seat, diary in old @diaries { @diaries[seat].views == diary.views + [@game.view(seat)] }
  }

  // Like the deal, each belch is a draw of its own over the whole range.
  claim if result {
    Random.below.calls.size == @plans.size and every seat, draw in Random.below.calls {
      draw.args.n == @game.sea.most_iron - 2
        and if @game.has_fizzed(seat) and @game.ending != :won {
          draw.result == @game.iron_at(seat) - 3
        }
    }
  }

  var plans = List<Plan>(), belches = List<Belch>()
  for plan in @plans {
    invariant every done, draw in Random.below.calls { draw.result == belches[done] - 3 }

    plans.push(plan else return false)
    belches.push(random_between(least_belch, most_belch(@game.sea)))
  }

  prove plans == @all_plans()  // This ties the claim of `dusk` to the one above.
  @game.dusk(plans, belches)
  @plans = List.filled(plans.size, none)
  if @game.ending is none {
    var diaries: List<Diary> = copy @diaries.value
    for seat in 0..plans.size { diaries[seat].add(@game.view(seat), are_wild) }
    @plans = plans_at_dawn(diaries, are_wild)
    @diaries = Frozen.of(diaries)
    @dawn = Clock.monotonic()
  }

  true
}

pub fn Round.call_off(edit self) {
  proved require @game.ending is none

  @game.call_off()
}
