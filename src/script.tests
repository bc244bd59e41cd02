// Helpers for tests of all that a party's players are sent. A script fixes the luck and every
// command of one sea, and comes with what should happen, worked out by the plain version.
import random { Rng }
import ./command { Action, Gift, Name }
import ./day { Hint, Plan }
import ./helpers { RiggedLuck, any_deal, five_names, party_of, start_sea }
import ./model { landings }
import ./sea { Sea }

// Each way for a command to be refused at sea.
pub type Blunder = hint_to_nobody | hint_to_self | start_again

pub type Request = look | story | blunder(Blunder) | choose(Plan)
pub data Move { seat: Int, request: Request }

// The last move is the one that brings dusk. A bay only gets its belch if it needs one.
pub data Day { moves: List<Move>, belches: List<Int> }

pub data Script { sea: Sea, names: List<Name>, deal: List<Int>, days: List<Day> }

// What really happens on one day. Each list has an item for each seat.
pub data Truth {
  morning: List<Int>,
  plans: List<Plan>,
  rusted: List<Int>,
  escaped: List<Int>,
  night: List<Int>,  // after any belch
}

pub fn Truth.is_win(self) -> Bool { not @escaped.has(0) }

// There's a truth for each day, up to a win.
pub fn Script.truths(self) -> List<Truth> {
  var truths = List<Truth>()
  for at, today in @days {
    morning = truths.last()?.night else @deal
    var plans = List.filled(@names.size, Plan { made: 0 })
    for move in today.moves {
      if move.request is :choose(plan) { plans[move.seat] = plan }
    }

    zeros = List.filled(@names.size, 0)
    var truth = Truth { morning, plans, rusted: zeros, escaped: zeros, night: morning }
    for bay in landings(@sea, at + 1, plans) {
      if truth.night[bay] == 0 {
        truth.escaped[bay] += 1
      } else {
        truth.night[bay] -= 1
        truth.rusted[bay] += 1
      }
    }

    if truth.is_win() { return truths + [truth] }
    for bay in 0..@names.size {
      if truth.escaped[bay] > 0 { truth.night[bay] = today.belches[bay] }
    }

    truths.push(truth)
  }

  truths
}

pub fn any_plan(edit rng: Rng, seat: Int, mats: Int) -> Plan {
  made = max(rng.below(6), rng.below(6))
  bubbles = rng.below(min(made, 3) + 1)
  if bubbles == 0 { return Plan { made } }
  Plan { made, hint: Hint { to: (seat + 1 + rng.below(mats - 1)) % mats, bubbles } }
}

// Mats who play at random seldom win, so in a third of the scripts they know their iron.
pub fn any_script(edit rng: Rng, sea: Sea, mats: Int) -> Script {
  deal = any_deal(edit rng, sea, mats)
  var script = Script { sea, names: copy five_names[..mats], deal, days: [] }
  are_cheating = rng.below(3) == 0
  for _ in 0..sea.days {
    iron = script.truths().last()?.night else deal
    is_ready = iron.all(left => left < 5)
    plans = List.filled_by(mats, seat => if are_cheating {
      Plan { made: if is_ready { 5 } else { min(iron[seat], 5) } }
    } else {
      any_plan(edit rng, seat, mats)
    })

    belches = List.filled_by(mats, _ => 3 + rng.below(sea.most_iron - 2))
    script.days.push(Day { moves: any_moves(edit rng, plans), belches })
  }

  script
}

// The mats come to these plans in any order, and some change their minds on the way. Each looks
// before choosing and after, and at other times, and asks for the story once.
fn any_moves(edit rng: Rng, plans: [Plan]) -> List<Move> {
  var order = List.filled_by(plans.size, seat => seat), moves = List<Move>()
  rng.shuffle(edit order)
  for seat in order {
    is_last = seat == order[order.size - 1]
    moves.push(Move { seat, request: :look })
    if not is_last and rng.below(2) == 0 {
      moves.push(Move { seat, request: :choose(any_plan(edit rng, seat, plans.size)) })
    }

    moves.push(Move { seat, request: :story })
    moves.push(Move { seat: rng.below(plans.size), request: :look })
    moves.push(Move { seat: rng.below(plans.size), request: :blunder(Blunder.all[rng.below(3)]) })
    moves.push(Move { seat, request: :choose(plans[seat]) })
    if not is_last { moves.push(Move { seat, request: :look }) }
  }

  moves
}

// What one player is sent on one day: up to its last move, and then after it.
pub data Mail { morning: Text = "", dusk: Text = "" }

// Plays the script at a real party, and returns each day's mail for each seat. The start of the sea
// is part of the first morning. If the script ends before the sea does, that's called off in the
// middle of the next morning, which counts as part of the last dusk.
pub fn Script.play(self) -> List<List<Mail>> {
  var party = party_of(@names), days = List<List<Mail>>()
  for name in @names { _ = party.take_outbox(name) }
  start_sea(edit party, @names[0], @sea, @deal)

  for today in @days[..@truths().size] {
    var mail = List.filled(@names.size, Mail {})
    for move in today.moves {
      for seat, name in @names { mail[seat].morning += party.take_outbox(name).text }
      with Random = RiggedLuck { numbers: today.belches.map(iron => iron - 3) } {
        party.act(@names[move.seat], @action(move)) catch refusal {
          mail[move.seat].morning += "{refusal.reason}\n"
        }
      }
    }

    for seat, name in @names { mail[seat].dusk = party.take_outbox(name).text }
    days.push(mail)
  }

  if days.size < @sea.days and not @truths()[days.size - 1].is_win() {
    party.act(@names[0], :make(5, Gift { friend: @names[1], bubbles: 3 }))
    party.act(@names[1], :stop)
    for seat, name in @names {
      days[days.size - 1][seat].dusk += party.take_outbox(name).text
    }
  }

  days
}

fn Script.action(self, move: Move) -> Action {
  match move.request {
    :look => :look
    :story => :story
    :blunder(:hint_to_nobody) => :make(1, Gift { friend: "nobody", bubbles: 1 })
    :blunder(:hint_to_self) => :make(1, Gift { friend: @names[move.seat], bubbles: 1 })
    :blunder(:start_again) => :start(none)
    :choose(plan) => :make(plan.made, plan.hint.map(hint => Gift {
      friend: @names[hint.to],
      bubbles: hint.bubbles,
    }))
  }
}

// The tests that use these scripts would pass idly if nothing much happened in them.
test "scripts for any number of mats reach wins, losses, and lone fizzes up to the last day" {
  mats = each(2..=5)
  var rng = random.new(1)
  games = List.filled_by(60, _ => any_script(edit rng, :shallows, mats).truths())
  last_days = games.map(truths => truths[truths.size - 1])
  expect last_days.any(truth => truth.is_win())
  for seat in 0..mats {
    expect games.any(truths => truths[..truths.size - 1].any(truth => truth.escaped[seat] > 0))
    expect last_days.any(truth => not truth.is_win() and truth.escaped[seat] > 0)
  }
}
