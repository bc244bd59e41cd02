import ./helpers { RiggedLuck, arrive, come_back, key_for, party_of, start_sea }

const names: List<Name> = ["ann", "bob", "cy"]

type Three = Int where 0 <= it < 3
type Surplus = Int where 0 <= it <= 8
data Turn { seat: Three, made: Oxygen, friend: Three, bubbles: day.Bubbles?, looks: Bool }

fn Turn.action(self) -> Action {
  gift = @bubbles.map(count => Gift { friend: names[@friend], bubbles: count })
  if @looks { :look } else { :make(max(@made, gift?.bubbles else 0), gift) }
}

// Plays the turns with bob's iron `surplus` above the sea's least, and returns what he's sent
// after each, up to his first fizz or the end of the sea.
fn sent_to_bob(sea: Sea, surplus: Surplus, turns: [Turn]) -> List<Text> {
  var party = party_of(names)
  start_sea(edit party, "ann", sea, [3, surplus, 6].map(extra => sea.least_iron + extra))

  // Every belch is the least that it can be.
  with Random = RiggedLuck { numbers: [] } {
    var sent: List<Text> = [party.take_outbox("bob").text]
    for turn in turns {
      party.act(names[turn.seat], turn.action()) catch _ {}

      text = party.take_outbox("bob").text
      has_fizzed = text.lines().any(line => line.contains("Pffft!") and line.contains("YOU"))
      if has_fizzed or party.round is none { break }
      sent.push(text)
    }

    sent
  }
}

// secrecy.tests compares a whole morning's text at a time, in scripts of one shape. This compares
// it after each command, in any order, so it also catches iron that changes when a line is sent.
test "after each command, a player is sent the same bytes, whatever their own iron" (
  sea: Sea,
  surplus: Surplus,
  turns: List<Turn>,
) {
  with_least = sent_to_bob(sea, 0, turns)
  with_more = sent_to_bob(sea, surplus, turns)
  expect with_least[0].contains("ann        13 #") and with_least[0].contains("cy         16 #")
  for at in 0..min(with_least.size, with_more.size) { expect with_least[at] == with_more[at] }
}

// Random games, here and in secrecy.tests, may stop being compared at an early fizz. This one is
// sure to reach the last day of the longest sea.
test "through a whole sea with hints and a tide, a player's own iron changes nothing they're sent" {
  var turns = List<Turn>()
  for _ in 0..8 {
    for seat in 0..3 {
      turns.push(Turn { seat, made: 0, friend: 0, bubbles: none, looks: true })
      turns.push(Turn { seat, made: 1, friend: (seat + 1) % 3, bubbles: 1, looks: false })
    }
  }

  expect sent_to_bob(:ocean, 0, turns).size == turns.size
  expect sent_to_bob(:ocean, 0, turns) == sent_to_bob(:ocean, 8, turns)
}

test "a player who stops reading is cut off, and the others aren't" {
  var party = party_of(["ann", "bob"])
  for _ in 0..2000 {
    arrive(edit party, "cy")
    party.leave("cy")
    expect not party.take_outbox("bob").is_last
  }

  outbox = party.take_outbox("ann")
  expect outbox.is_last and outbox.text.ends_with("the tide took you.\n")
  expect 65_536 - 100 < outbox.text.size < 65_536 + 100
}

test "any player may start a sea or stop it, and a stopped sea is offered again" {
  var party = party_of(names)
  (starter, stopper) = (names[each(0..3)], names[each(0..3)])
  party.act(starter, :start(:gyre))
  party.act(stopper, :stop)
  for name in names {
    text = party.take_outbox(name).text
    expect text.contains("\n{stopper} wants to stop, so this sea is called off.\n")
    expect text.ends_with("Type start for sea 4, The Gossiping Gyre.\n")
  }
}

type Visit =
  | come(Three)
  | go(Three)
  | start(Three, Sea?)
  | stop(Three)
  | play(Turn)
  | invite(Three, Three)
  | dismiss(Three, Three)
  | come_back(Three)
  | ask_for_story(Three)

test "no order of comings, goings and commands breaks a party" (visits: List<Visit>) {
  var party = party_of([])
  for visit in visits {
    match visit {
      :come(who) => arrive(edit party, names[who]) catch _ {}
      :go(who) => if party.is_here(who) { party.leave(names[who]) }
      :start(who, chosen) => party.act_if_here(who, :start(chosen))
      :stop(who) => party.act_if_here(who, :stop)
      :play(turn) => party.act_if_here(turn.seat, turn.action())
      :invite(who, mat) => if party.is_here(who) {
        party.invite(names[who], names[mat]) catch _ {}
      }
      :dismiss(who, mat) => if party.is_here(who) {
        _ = party.dismiss(names[who], names[mat], Clock.monotonic() + 2m) catch _ {}
      }
      :come_back(who) => if party.is_key_to(names[who], key_for(names[who])) {
        come_back(edit party, names[who])
      }
      :ask_for_story(who) => if party.is_here(who) {
        _ = party.take_outbox(names[who])
        before = copy party
        party.act(names[who], :story)
        expect party.take_outbox(names[who]).text.contains("story") and party == before
      }
    }

    expect party.is_empty() or party.guests.any(guest => not guest.is_wild())
    if party.round is some(playing) {
      expect playing.game.mats() == party.guests.size and playing.game.ending is none
      expect playing.who_has_chosen().has(false)
      for seat, guest in party.guests {
        expect playing.who_has_chosen()[seat] or not guest.is_wild()
      }
    } else {
      expect not party.guests.any(guest => guest.player is :stand_in(_))
    }
  }
}

fn Party.is_here(self, who: Three) -> Bool {
  @guests.any(guest => guest.name == names[who] and not guest.is_wild())
}

fn Party.act_if_here(edit self, who: Three, action: Action) {
  if @is_here(who) {
    @act(names[who], action) catch _ {}
  }
}

test "a person can be dismissed from the very moment that the morning is two minutes old" {
  var party = party_of(names)
  dawn = Clock.monotonic()
  party.act("ann", :start(none))
  before = copy party
  expect party.dismiss("ann", "bob", dawn + 119_999ms) fails Refusal {
    reason: "It's too early. bob has 1 second left to choose.",
  }

  expect party == before
  expect party.dismiss("ann", "bob", dawn + 120s) is not none
}
