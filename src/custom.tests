import random
import ./game { Belch, Game }
import ./newcomer
import ./screen
import ./script { any_script }

// What the first of three mats chooses on the morning after these days. It makes nothing itself.
fn choice_after(sea: Sea, deal: [Size], days: [(Plan, Plan)]) -> Plan {
  var played = Game.new(sea, deal), diary = Diary.new(played.view(0), [false; 3])
  for (by_friend, by_guide) in days {
    played.dusk([rest, by_friend, by_guide], [9, 9, 9])
    diary.add(played.view(0), [false; 3])
  }

  choose(diary)
}

const rest = Plan { made: 0 }

fn gift(to: day.Seat, bubbles: Bubbles) -> Plan {
  Plan { made: bubbles, hint: Hint { to, bubbles } }
}

test "a wild mat's two hints tell of the iron that its pupil was dealt, however it has changed" {
  expect choice_after(:shallows, [10, 15, 10], []) == Plan { ..gift(1, 2), made: 4 }
  expect choice_after(:shallows, [10, 15, 10], [(Plan { made: 5 }, rest)])
    == Plan { ..gift(1, 3), made: 5 }
}

test "a mat listens only to hints that its guide sends to it" {
  // Each of these days rusts 3 of its iron, or would if the hint were for it.
  by_guide = (rest, gift(0, 3))
  by_friend = (gift(0, 3), gift(1, 3))
  expect choice_after(:shallows, [18, 18, 18], [by_guide, by_guide]).made == 5
  expect choice_after(:shallows, [18, 18, 18], [by_friend, by_friend]).made == 10 - 6
}

test "hints that are past the sea's range stand for its last step" {
  // Hints of 3 and 3 would mean 26, but the most in this sea is 24. The bay has swallowed 22.
  var played = Game.new(:lagoon, [24, 24]), diary = Diary.new(played.view(0), [false; 2])
  for made in [5, 5, 0, 0] {
    played.dusk([Plan { made }, gift(0, 3)], [9, 9])
    diary.add(played.view(0), [false; 2])
  }

  expect choose(diary) == Plan { made: 2 }
}

test "a mat whose bay was refilled is only sure of the least belch" {
  days = List.filled(2, (gift(0, 3), gift(0, 3)))
  expect choice_after(:shallows, [10, 18, 18], days) == Plan { made: 3 }
  expect choice_after(:shallows, [10, 18, 18], days + days[..1] + [(rest, rest)])
    == Plan { made: 5 }
}

test "the custom fits 24 lines of 80 columns" {
  lines = explain(each(Sea.all)).lines().map(line => Text(line))
  expect lines.size <= 24
  for line in lines { expect line.size <= 80 }
}

test "whatever anyone does, a wild mat chooses just what the custom's text says" (seed: u64) {
  var rng = random.new(seed)
  sea = Sea.all[rng.below(Sea.all.size)]
  played = any_script(edit rng, sea, 2 + rng.below(4))
  names = played.names.map(name => Text(name))
  seat = rng.below(names.size)
  var game = Game.new(sea, played.deal.map(iron => Size(iron)))
  are_wild = names.map(_ => rng.below(2) == 0)
  var diary = Diary.new(game.view(seat), are_wild), seen = ""
  for at, truth in played.truths() {
    seen += screen.morning(game.view(seat), names, are_wild)
    plan = choose(diary)
    hint = plan.hint.map(sent => " send {names[sent.to]} {sent.bubbles}") else ""
    expect "make {plan.made}{hint}" == newcomer.next_line(explain(sea), seen)

    game.dusk(truth.plans, played.days[at].belches.map(iron => Belch(iron)))
    seen += screen.dusk(game.view(seat), names)
    if game.ending is none { diary.add(game.view(seat), are_wild) }
  }
}
