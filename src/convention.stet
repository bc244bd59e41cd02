// The proof that every sea can be won, by mats who follow the custom and so go only by what they're
// shown. The server never runs this.
//
// It has two results, and neither covers the other. `wins` says that the mats have won by the last
// day, in a bare game where nobody comes or goes. `is_never_lost` covers a real round, whoever
// comes and goes, but would also be true of a sea that never ended.
import ./custom
import ./day { Current, Hint, Plan, Seat, inflow, are_valid, max_mats, min_mats }
import ./diary { Diary }
import ./game { Belch, Game, is_deal }
import ./round { Round }
import ./sea { Sea }

const talking_days = 2
const kept_while_talking = 2

spec fn step_size(sea: Sea) -> Int { (sea.most_iron - sea.least_iron) / 9 + 1 }

spec fn next_seat(seat: Int, mats: Int) -> Int {
  if seat == mats - 1 { 0 } else { seat + 1 }
}

spec fn previous_seat(seat: Int, mats: Int) -> Int {
  if seat == 0 { mats - 1 } else { seat - 1 }
}

// One day of `wins`. Each mat is given only its own diary.
fn play_day(edit played: Game, edit diaries: List<Diary>, deal: [Size], belch: Belch) {
  proved require is_on_track(played, diaries, deal)
  claim played.sea == (old played).sea and played.days_played() == (old played).days_played() + 1
  claim if played.days_played() == played.sea.days {
    played.ending == :won
  } else {
    is_on_track(played, diaries, deal)
  }

  mats = played.mats()
  plans = diaries.map(each => custom.choose(each))
  played.dusk(plans, List.filled(mats, belch))
  if played.ending is none {
    for seat in 0..mats {
      diaries[seat].add(played.view(seat), List.filled(mats, true))
    }
  }

  proof stays_on_track(old played, old diaries, plans, played, diaries, deal)
}

// Plays by the custom for just the days that the sea allows, and returns whether the mats won.
pub fn wins(sea: Sea, deal: [Size], belch: Belch) -> Bool {
  proved require is_deal(sea, deal)
  claim result
  claim never panics
  claim terminates

  var played = Game.new(sea, deal)
  var diaries =
    List.filled_by(deal.size, seat => Diary.new(played.view(seat), List.filled(deal.size, true)))
  for days in 0..sea.days {
    invariant played.sea == sea and played.days_played() == days
    invariant if days == sea.days {
      played.ending == :won
    } else {
      is_on_track(played, diaries, deal)
    }

    play_day(edit played, edit diaries, deal, belch)
  }

  played.ending == :won
}

// All that a party does to a round, short of calling it off.
pub type Event =
  | person_chooses(Seat)
  | wild_mat_stands_in(Seat)
  | person_comes_back(Seat)
  | dusk_is_due([Bool; max_mats])

// Deals a real round, in which any seats are wild on any morning, people follow the custom, and
// they go and come back at any time. Returns false if it's lost, and true if it's won or the events
// run out first.
pub fn is_never_lost(sea: Sea, are_wild: [Bool], events: [Event]) -> Bool {
  proved require min_mats <= are_wild.size <= max_mats
  claim result
  claim never panics

  mats = are_wild.size
  var playing = Round.deal(sea, are_wild)
  spec deal = playing.game.all_iron()
  for event in events {
    invariant playing.game.mats() == mats and keeps_the_custom(playing, deal)

    match event {
      :person_chooses(seat) => if seat < mats {
        playing.choose(seat, custom.choose(playing.diary_of(seat)))
      }
      :wild_mat_stands_in(seat) => if seat < mats { playing.stand_in(seat) }
      :person_comes_back(seat) => if seat < mats { playing.hand_back(seat) }
      :dusk_is_due(are_wild_now) => {
        spec was = playing
        if playing.end_day(are_wild_now[..mats]) {
          proof stays_on_track(
            was.game,
            was.all_diaries(),
            was.all_plans(),
            playing.game,
            playing.all_diaries(),
            deal,
          )
          if playing.game.ending is some(ending) { return ending == :won }
        }
      }
    }
  }

  true
}

spec fn keeps_the_custom(playing: Round, deal: [Size]) -> Bool {
  is_on_track(playing.game, playing.all_diaries(), deal)
    and every seat, diary in playing.all_diaries() {
      if playing.plan_of(seat) is some(plan) { is_by_custom(plan, diary) }
    }
}

spec fn is_by_custom(plan: Plan, diary: Diary) -> Bool {
  plan.made == custom.choose(diary).made and plan.hint == custom.choose(diary).hint
}

proof fn custom_is_as_agreed(played: Game, diaries: [Diary], deal: [Size], seat: Int, plan: Plan) {
  require is_on_track(played, diaries, deal),
    0 <= seat < deal.size,
    is_by_custom(plan, diaries[seat])
  claim is_as_agreed(plan, played, deal, seat)
}

// If everyone follows the custom for a day, they're still on track, or have won on the last.
proof fn stays_on_track(
  was: Game,
  diaries: [Diary],
  plans: [Plan],
  now: Game,
  later: [Diary],
  deal: [Size],
) {
  require is_on_track(was, diaries, deal), now.is_day_after(was, plans), later.size == deal.size
  require every seat, plan in plans { is_by_custom(plan, diaries[seat]) }
  require if now.ending is none {
    every seat, diary in diaries { later[seat].views == diary.views + [now.view(seat)] }
  }

  claim if now.days_played() == now.sea.days {
    now.ending == :won
  } else {
    is_on_track(now, later, deal)
  }

  mats = deal.size
  prove every seat in 0..mats { is_as_agreed(plans[seat], was, deal, seat) } by {
    custom_is_as_agreed(was, diaries, deal, seat, plans[seat])
  }

  current = was.sea.current_on(was.days_played() + 1)
  prove every bay in 0..mats {
    if was.days_played() < talking_days {
      3 <= inflow(plans, current, mats, bay) <= 5
    } else {
      inflow(plans, current, mats, bay) == plans[bay].made
    }
  } by {
    if was.days_played() < talking_days {
      talk_lands(plans, current, mats, bay)
    } else {
      silence_lands(plans, current, mats, bay)
    }
  }

  prove every seat in 0..mats { now.has_fizzed(seat) == (now.days_played() == now.sea.days) }
  if now.days_played() < now.sea.days {
    prove now.ending is none by { prove not now.has_fizzed(0) }
    prove every seat in 0..mats { knows_enough(later[seat], now.sea, deal, seat) }
  }
}

spec fn step_of(sea: Sea, iron: Int) -> Int { (iron - sea.least_iron) / step_size(sea) }

// The iron that a mat is sure that it began with, once it has heard its step.
spec fn sure_iron(sea: Sea, iron: Int) -> Int {
  sea.least_iron + step_of(sea, iron) * step_size(sea)
}

spec fn digit_for(sea: Sea, iron: Int, days_played: Int) -> Int {
  if days_played == 0 { step_of(sea, iron) / 3 } else { step_of(sea, iron) % 3 }
}

spec fn dealt(deal: [Size], seat: Int) -> Int { deal.get(seat) else 0 }

// The diary has the iron that the next mat was dealt, and the right hints from the one before.
spec fn knows_enough(diary: Diary, sea: Sea, deal: [Size], seat: Int) -> Bool {
  friend = next_seat(seat, deal.size)
  guide = previous_seat(seat, deal.size)
  diary.views[0].iron.get(friend) is some(some(iron))
    and iron == dealt(deal, friend)
    and every at in 1..=talking_days {
      if diary.views.get(at) is some(view) {
        is_agreed_hint(view.yesterday.get(guide)?.hint, sea, deal, guide, at - 1)
      }
    }
}

spec fn is_agreed_hint(hint: Hint?, sea: Sea, deal: [Size], seat: Int, days_played: Int) -> Bool {
  friend = if seat == deal.size - 1 { 0 } else { seat + 1 }
  hint is some(sent)
    and sent.to == friend
    and sent.bubbles == digit_for(sea, dealt(deal, friend), days_played) + 1
}

spec fn is_as_agreed(plan: Plan, played: Game, deal: [Size], seat: Int) -> Bool {
  days_played = played.days_played()
  if days_played < talking_days {
    return is_agreed_hint(plan.hint, played.sea, deal, seat, days_played)
      and plan.made == kept_while_talking + day.size_of(plan.hint)
  }

  left = sure_iron(played.sea, dealt(deal, seat)) - played.soaked_at(seat)
  plan.hint is none
    and plan.made == if days_played == played.sea.days - 1 { 5 } else { max(0, min(5, left)) }
}

// Nobody has fizzed, everyone has heard what they should have, and no bay is behind schedule.
spec fn is_on_track(played: Game, diaries: [Diary], deal: [Size]) -> Bool {
  sea = played.sea
  days = played.days_played()
  is_deal(sea, deal)
    and played.ending is none
    and played.mats() == deal.size
    and diaries.size == deal.size
    and every seat in 0..deal.size {
      soaked = played.soaked_at(seat)
      played.iron_at(seat) + soaked == deal[seat]
        and diaries[seat].today() == played.view(seat)
        and not diaries[seat].today().was_refilled
        and knows_enough(diaries[seat], sea, deal, seat)
        and if days <= talking_days {
          3 * days <= soaked <= 5 * days
        } else {
          soaked >= min(sure_iron(sea, deal[seat]), 5 * days - 4)
        }
    }
}

// With no hints, each bay gets just what its own mat makes.
proof fn silence_lands(plans: [Plan], current: Current, count: Int, bay: Int) {
  require 0 <= count <= plans.size, 0 <= bay < plans.size
  require every plan in plans { plan.hint is none }
  claim inflow(plans, current, count, bay) == if bay < count { plans[bay].made } else { 0 }

  if count > 0 { silence_lands(plans, current, count - 1, bay) }
}

// When each mat hints to the next, a bay gets 1 to 3 bubbles from hints, whatever the current.
proof fn talk_lands(plans: [Plan], current: Current, mats: Int, bay: Int) {
  require are_valid(plans, mats), 0 <= bay < mats
  require every seat, plan in plans {
    plan.hint is some(hint)
      and hint.to == next_seat(seat, mats)
      and plan.made == kept_while_talking + hint.bubbles
  }

  claim 3 <= inflow(plans, current, mats, bay) <= 5
}
