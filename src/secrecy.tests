// Each test plays a sea twice at a real party, changing only something that one player mustn't
// know, and compares all the bytes that the player is sent.
import random
import ./script { Move, Script, any_plan, any_script }

// What comes before the rock, which tells all.
fn before_the_rock(text: Str) -> Str { text.cut_text("Two billion years later").0 }

// A mat may know that its bay fizzed, so this stops at a dusk when it fizzes in just one world.
fn expect_same_mail(one: Script, another: Script, seat: Int) {
  (truths, other_truths) = (one.truths(), another.truths())
  (mail, other_mail) = (one.play(), another.play())
  for at, truth in truths {
    expect mail[at][seat].morning == other_mail[at][seat].morning
    if (truth.escaped[seat] > 0) != (other_truths[at].escaped[seat] > 0) { return }
    expect before_the_rock(mail[at][seat].dusk) == before_the_rock(other_mail[at][seat].dusk)
  }
}

test "no player is sent anything that depends on the iron they were dealt" (seed: u64) {
  var rng = random.new(seed)
  sea = Sea.all[rng.below(Sea.all.size)]
  one = any_script(edit rng, sea, 2 + rng.below(4))
  for seat in 0..one.names.size {
    var another = copy one
    another.deal[seat] = sea.least_iron + rng.below(sea.most_iron - sea.least_iron + 1)
    expect_same_mail(one, another, seat)
  }
}

test "no player is sent anything that depends on the iron they were belched" (seed: u64) {
  var rng = random.new(seed)
  sea = Sea.all[rng.below(Sea.all.size)]
  one = any_script(edit rng, sea, 2 + rng.below(4))
  for seat in 0..one.names.size {
    var another = copy one
    for edit today in another.days { today.belches[seat] = 3 + rng.below(sea.most_iron - 2) }
    expect_same_mail(one, another, seat)
  }
}

// The same morning, except that each of the others makes a single move, and chooses from `plans`.
fn with_other_choices(moves: [Move], seat: Int, plans: [Plan]) -> List<Move> {
  var changed = List<Move>(), have_chosen = Set<Int>()
  for move in moves {
    if move.seat == seat {
      changed.push(move)
    } else if move.request is :choose(_) and have_chosen.add(move.seat) {
      changed.push(Move { ..move, request: :choose(plans[move.seat]) })
    }
  }

  changed
}

test "until dusk, a player can tell when each friend first chose, and nothing else" (seed: u64) {
  var rng = random.new(seed)
  one = any_script(edit rng, Sea.all[rng.below(Sea.all.size)], 2 + rng.below(4))
  mail = one.play()
  for seat in 0..one.names.size {
    at = rng.below(mail.size)
    plans = List.filled_by(one.names.size, other => any_plan(edit rng, other, one.names.size))
    var another = copy one
    another.days[at].moves = with_other_choices(one.days[at].moves, seat, plans)
    expect another.play()[at][seat].morning == mail[at][seat].morning
  }
}

test "a plan that a friend gave up is never told, even at dusk or in the rock" (seed: u64) {
  var rng = random.new(seed)
  one = any_script(edit rng, Sea.all[rng.below(Sea.all.size)], 2 + rng.below(4))
  mail = one.play()
  for seat in 0..one.names.size {
    var another = copy one
    for at, truth in one.truths() {
      another.days[at].moves = with_other_choices(one.days[at].moves, seat, truth.plans)
    }

    expect another.play().map(today => today[seat]) == mail.map(today => today[seat])
  }
}
