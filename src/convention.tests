import random
import ./command
import ./game { Sighting, View }
import ./party { Party }
import ./script { RiggedLuck, five_names }

test "the convention wins every deal for two mats, and for three" {
  set_time_limit(120s)
  sea = each(Sea.all)
  for a in sea.least_iron..=sea.most_iron {
    for b in sea.least_iron..=sea.most_iron {
      expect wins(sea, [a, b], 3)
      for c in sea.least_iron..=sea.most_iron { expect wins(sea, [a, b, c], 3) }
    }
  }
}

fn number_after(text: Str, marker: Str) -> Int? {
  (try (try text.cut_text(marker).1).words().first()).to_int()
}

// Reads what the convention needs off the last dusk and this morning, as a player would.
fn read_view(text: Str, sea: Sea, names: [Text], seat: Int) -> View {
  (evening, rest) = text.cut_text("--- Day")
  morning = rest else panic("no morning in: {text}")
  View {
    sea,
    seat,
    days_played: (number_after(text, "--- Day") else panic("no day")) - 1,
    iron: names.map(name => Size.of(try number_after(morning, "\n  {name} "))),
    soaked: number_after(morning, "has swallowed") else panic("nothing swallowed"),
    was_refilled: morning.contains("refilled"),
    yesterday: names.filter(_ => evening.contains("Dusk falls")).map(name => Sighting {
      hint: number_after(evening, "{name} sends YOU").map(bubbles => Hint { to: seat, bubbles }),
      fizzed: false,
    }),
  }
}

fn typed(plan: Plan, names: [Text]) -> Text {
  hint = plan.hint else return "make {plan.made}"
  "make {plan.made} send {names[hint.to]} {hint.bubbles}"
}

// The proof is about views and plans. This shows that the screen tells enough of a view, and that a
// party accepts the plans.
test "it also wins at a real party, by reading the screen and typing commands" (seed: u64) {
  var rng = random.new(seed), party = Party.new()
  sea = Sea.all[rng.below(Sea.all.size)]
  names = five_names[..2 + rng.below(4)].map(name => Text(name))
  for name in names { party.join(name) }
  with Random = RiggedLuck {
    numbers: names.map(_ => rng.below(sea.most_iron - sea.least_iron + 1)),
  } {
    party.act(names[0], :start(sea))
  }

  var diaries = List<Diary>()
  for days_played in 0..sea.days {
    for seat, text in names.map(name => party.take_outbox(name).text) {
      view = read_view(text, sea, names, seat)
      if days_played == 0 { diaries.push(Diary.new(view)) } else { diaries[seat].add(view) }
      line = typed(custom.choose(diaries[seat]), names)
      :act(action) = command.parse(line) else panic("no move")
      party.act(names[seat], action)
    }
  }

  for name in names { expect party.take_outbox(name).text.contains("SURPRISE!") }
}
