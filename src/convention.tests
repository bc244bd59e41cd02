import random
import ./helpers { any_deal, five_names, party_of, start_sea, type_in }
import ./newcomer

test "the custom wins every deal for two mats, and for three" {
  set_time_limit(120s)
  sea = each(Sea.all)
  for a in sea.least_iron..=sea.most_iron {
    for b in sea.least_iron..=sea.most_iron {
      expect wins(sea, [a, b], 3)
      for c in sea.least_iron..=sea.most_iron { expect wins(sea, [a, b, c], 3) }
    }
  }
}

// The proof is about views and plans. This shows that the screen tells enough of a view, that
// `custom` tells enough of the rules, and that a party accepts the plans.
test "people win at a real party by reading the screen and typing what custom says" (seed: u64) {
  var rng = random.new(seed)
  sea = Sea.all[rng.below(Sea.all.size)]
  names = five_names[..2 + rng.below(4)]
  var party = party_of(names)
  start_sea(edit party, names[0], sea, any_deal(edit rng, sea, names.size))

  party.act(names[0], :custom)
  var seen = names.map(name => party.take_outbox(name).text)
  rules = copy seen[0]
  for _ in 0..sea.days {
    for seat, name in names {
      type_in(edit party, name, newcomer.next_line(rules, seen[seat]))
    }

    for seat, name in names { seen[seat] += party.take_outbox(name).text }
  }

  for text in seen { expect text.contains("SURPRISE!") }
}
