// The proof that every sea can be won, by mats who go only by what they're shown. The server never
// runs this, and leaves players to find a convention of their own.
//
// Split the sea's range of iron into nine steps. On the first two days, each mat tells the next one
// its step, as two digits from 1 to 3. Then it rusts all the iron that it's sure to have, and on
// the last day it makes all that it can.
import ./day { Current, Hint, Plan, inflow, max_oxygen, are_valid }
import ./game { Belch, Game, View, is_deal }
import ./sea { Sea }

const talking_days = 2

// What a mat keeps while it's talking. With a hint of 3 on top, two such days rust at most 10 iron,
// which every bay has.
const kept_while_talking = 2

type Step = Int where 0 <= it < 9

type Memory { friend_step: Step = 0, own_step: Step = 0 }

fn step_size(sea: Sea) -> Int { (sea.most_iron - sea.least_iron) / 9 + 1 }

fn next_seat(seat: Int, mats: Int) -> Int {
  if seat == mats - 1 { 0 } else { seat + 1 }
}

fn previous_seat(seat: Int, mats: Int) -> Int {
  if seat == 0 { mats - 1 } else { seat - 1 }
}

fn digit_heard(view: View) -> Int {
  day.size_of(view.yesterday[previous_seat(view.seat, view.iron.size)].hint) - 1
}

fn learn(memory: Memory, view: View) -> Memory {
  match view.days_played {
    0 => {
      iron = view.iron[next_seat(view.seat, view.iron.size)] else panic("a friend's iron is shown")
      Memory { friend_step: (iron - view.sea.least_iron) / step_size(view.sea) }
    }
    1 => Memory { ..memory, own_step: 3 * digit_heard(view) }
    2 => Memory { ..memory, own_step: memory.own_step + digit_heard(view) }
    else => memory
  }
}

fn choose(memory: Memory, view: View) -> Plan {
  if view.days_played < talking_days {
    digit = if view.days_played == 0 { memory.friend_step / 3 } else { memory.friend_step % 3 }
    hint = Hint { to: next_seat(view.seat, view.iron.size), bubbles: digit + 1 }
    return Plan { made: kept_while_talking + hint.bubbles, hint }
  }

  if view.days_played == view.sea.days - 1 { return Plan { made: max_oxygen } }

  sure_iron = view.sea.least_iron + memory.own_step * step_size(view.sea) - view.soaked
  Plan { made: sure_iron.clamp(0, max_oxygen) }
}

// Each mat is given only its own view and its own memory.
fn play_day(edit played: Game, edit memories: List<Memory>, deal: [Size], belch: Belch) {
  proved require is_on_track(played, memories, deal)
  claim played.sea == (old played).sea and played.days_played() == (old played).days_played() + 1
  claim if played.days_played() == played.sea.days {
    played.ending == :won
  } else {
    is_on_track(played, memories, deal)
  }

  mats = played.mats()
  var plans = List<Plan>(), learned = List<Memory>()
  for seat, memory in memories {
    invariant plans.size == seat and learned.size == seat
    invariant every done in 0..seat {
      knows_enough(learned[done], played.sea, deal, done, played.days_played())
        and is_as_agreed(plans[done], played, deal, done)
    }

    view = played.view(seat)
    updated = learn(memory, view)
    learned.push(updated)
    plans.push(choose(updated, view))
  }

  spec current = played.sea.current_on(played.days_played() + 1)
  prove every bay in 0..mats {
    if played.days_played() < talking_days {
      3 <= inflow(plans, current, mats, bay) <= 5
    } else {
      inflow(plans, current, mats, bay) == plans[bay].made
    }
  } by {
    if played.days_played() < talking_days {
      talk_lands(plans, current, mats, bay)
    } else {
      silence_lands(plans, current, mats, bay)
    }
  }

  memories = learned
  played.dusk(plans, List.filled(mats, belch))
}

// Plays a whole sea by the convention, and returns whether the mats won.
pub fn wins(sea: Sea, deal: [Size], belch: Belch) -> Bool {
  proved require is_deal(sea, deal)
  claim result
  claim never panics
  claim terminates

  var played = Game.new(sea, deal), memories = List.filled(deal.size, Memory {})
  for days in 0..sea.days {
    invariant played.sea == sea and played.days_played() == days
    invariant if days == sea.days {
      played.ending == :won
    } else {
      is_on_track(played, memories, deal)
    }

    play_day(edit played, edit memories, deal, belch)
  }

  played.ending == :won
}

spec fn step_of(sea: Sea, iron: Int) -> Int { (iron - sea.least_iron) / step_size(sea) }

// The iron that a mat is sure that it began with, once it has heard its step.
spec fn sure_iron(sea: Sea, iron: Int) -> Int {
  sea.least_iron + step_of(sea, iron) * step_size(sea)
}

spec fn digit_for(sea: Sea, iron: Int, days_played: Int) -> Int {
  if days_played == 0 { step_of(sea, iron) / 3 } else { step_of(sea, iron) % 3 }
}

spec fn dealt(deal: [Size], seat: Int) -> Int { deal.get(seat) else 0 }

// What a mat remembers once it has seen the morning after `days_played` days.
spec fn knows_enough(memory: Memory, sea: Sea, deal: [Size], seat: Int, days_played: Int) -> Bool {
  own_step = step_of(sea, dealt(deal, seat))
  friend = if seat == deal.size - 1 { 0 } else { seat + 1 }
  (if days_played >= 0 { memory.friend_step == step_of(sea, dealt(deal, friend)) })
    and (if days_played == 1 { memory.own_step == own_step / 3 * 3 })
    and (if days_played >= 2 { memory.own_step == own_step })
}

spec fn is_agreed_hint(hint: Hint?, sea: Sea, deal: [Size], seat: Int, days_played: Int) -> Bool {
  friend = if seat == deal.size - 1 { 0 } else { seat + 1 }
  hint is some(sent)
    and sent.to == friend
    and sent.bubbles == digit_for(sea, dealt(deal, friend), days_played) + 1
}

spec fn is_as_agreed(plan: Plan, played: Game, deal: [Size], seat: Int) -> Bool {
  days_played = played.days_played()
  if days_played < talking_days {
    return is_agreed_hint(plan.hint, played.sea, deal, seat, days_played)
      and plan.made == kept_while_talking + day.size_of(plan.hint)
  }

  left = sure_iron(played.sea, dealt(deal, seat)) - played.soaked_at(seat)
  plan.hint is none
    and plan.made == if days_played == played.sea.days - 1 { 5 } else { max(0, min(5, left)) }
}

// Nobody has fizzed, everyone has heard what they should have, and no bay is behind schedule.
spec fn is_on_track(played: Game, memories: [Memory], deal: [Size]) -> Bool {
  sea = played.sea
  days = played.days_played()
  is_deal(sea, deal)
    and played.ending is none
    and played.mats() == deal.size
    and memories.size == deal.size
    and every seat in 0..deal.size {
      soaked = played.soaked_at(seat)
      played.iron_at(seat) + soaked == deal[seat]
        and knows_enough(memories[seat], sea, deal, seat, days - 1)
        and (if 1 <= days <= talking_days {
          is_agreed_hint(played.last_hint(seat), sea, deal, seat, days - 1)
        })
        and if days <= talking_days {
          3 * days <= soaked <= 5 * days
        } else {
          soaked >= min(sure_iron(sea, deal[seat]), 5 * days - 4)
        }
    }
}

// With no hints, each bay gets just what its own mat makes.
proof fn silence_lands(plans: [Plan], current: Current, count: Int, bay: Int) {
  require 0 <= count <= plans.size, 0 <= bay < plans.size
  require every plan in plans { plan.hint is none }
  claim inflow(plans, current, count, bay) == if bay < count { plans[bay].made } else { 0 }

  if count > 0 { silence_lands(plans, current, count - 1, bay) }
}

// When each mat hints to the next, a bay gets 1 to 3 bubbles from hints, whatever the current.
proof fn talk_lands(plans: [Plan], current: Current, mats: Int, bay: Int) {
  require are_valid(plans, mats), 0 <= bay < mats
  require every seat, plan in plans {
    plan.hint is some(hint)
      and hint.to == next_seat(seat, mats)
      and plan.made == kept_while_talking + hint.bubbles
  }

  claim 3 <= inflow(plans, current, mats, bay) <= 5
}
