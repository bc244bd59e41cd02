// Plays whole seas at a real party, with wild mats in any seats, and people who come and go.
import random { Rng }
import tasks
import ./command { Name }
import ./newcomer
import ./party { Party, Refusal }
import ./script { RiggedLuck, arrive, come_back, five_names, party_of, unwrapped }
import ./sea { Sea }

// `seen` is all that a person has read on their latest connection. `chose_on` is the day that they
// were looking at when they last typed a plan.
data Mat { name: Name, is_invited: Bool, is_here: Bool, seen: Text = "", chose_on: Int = 0 }

fn Mat.today(self) -> Int { @seen.count("Dusk falls") + 1 }

data Outing { party: Party, mats: List<Mat>, rules: Text = "" }

// The first mat is a person, since somebody has to make the party.
fn set_sail(edit rng: Rng, sea: Sea, deal: [Int]) -> Outing {
  var outing = Outing { party: party_of([]), mats: [] }
  for seat, name in five_names[..deal.size] {
    is_invited = seat > 0 and rng.below(3) == 0
    if is_invited {
      outing.party.invite(five_names[0], name)
    } else {
      arrive(edit outing.party, name)
    }

    outing.mats.push(Mat { name, is_invited, is_here: not is_invited })
  }

  with Random = RiggedLuck { numbers: deal.map(iron => iron - sea.least_iron) } {
    outing.party.act(five_names[0], :start(sea))
  }

  outing.read_news()
  outing.party.act(five_names[0], :custom)
  outing.rules = outing.party.take_outbox(five_names[0]).text
  outing
}

fn any_deal(edit rng: Rng, sea: Sea) -> List<Int> {
  List.filled_by(
    2 + rng.below(4),
    _ => sea.least_iron + rng.below(sea.most_iron - sea.least_iron + 1),
  )
}

fn Outing.read_news(edit self) {
  for edit mat in @mats {
    if mat.is_here { mat.seen += @party.take_outbox(mat.name).text }
  }
}

fn Outing.is_over(self) -> Bool {
  @mats.any(mat => mat.is_here and mat.seen.contains("splits a rock"))
}

fn Outing.type_in(edit self, name: Name, line: Str) {
  :act(action) = command.parse(line) else panic("no move")
  @party.act(name, action)
}

// One person follows the custom, leaves, is dismissed or comes back. One always stays.
fn Outing.move_on(edit self, edit rng: Rng) {
  seat = rng.below(@mats.size)
  mat = copy @mats[seat]
  if mat.is_invited { return }

  friend = @mats
    .first_where(other => other.is_here and other.name != mat.name)
    .map(other => Name(other.name))
  match rng.below(6) {
    0 => {
      come_back(edit @party, mat.name)
      @mats[seat] = Mat { ..mat, is_here: true, seen: "" }
    }
    1 if mat.is_here and friend is not none => {
      @party.leave(mat.name)
      @mats[seat].is_here = false
    }
    2 if mat.is_here and friend is some(host) => {
      _ = @party.dismiss(host, mat.name, Clock.monotonic() + 2m) catch _ { return }
      @mats[seat].is_here = false
    }
    else => if mat.is_here {
      @type_in(mat.name, newcomer.next_line(@rules, mat.seen))
      @mats[seat].chose_on = mat.today()
    }
  }

  @read_news()
}

fn rock_in(text: Str) -> Str {
  text.cut_text("splits a rock").1 else panic("no rock in: {text}")
}

test "people who follow the custom win, whichever seats are wild and whoever comes and goes" (
  seed: u64,
) {
  var rng = random.new(seed)
  sea = Sea.all[rng.below(Sea.all.size)]
  deal = any_deal(edit rng, sea)
  var outing = set_sail(edit rng, sea, deal)
  while not outing.is_over() { outing.move_on(edit rng) }

  people = outing.mats.filter(mat => mat.is_here)
  for mat in people {
    expect mat.seen.contains("SURPRISE!") and rock_in(mat.seen) == rock_in(people[0].seen)
  }

  // Only the stand-ins have gone.
  outing.party.act(people[0].name, :look)
  stayers = outing.mats.filter(mat => mat.is_here or mat.is_invited)
  roll = stayers.map(mat => if mat.is_invited { "{mat.name} (wild)" } else { Text(mat.name) })
  expect outing.party.take_outbox(people[0].name).text.starts_with("Here: {roll.join(", ")}.\n")
}

test "whoever comes and goes, no dusk falls on a person until they've chosen that day's plan" (
  seed: u64,
) {
  var rng = random.new(seed)
  sea = Sea.all[rng.below(Sea.all.size)]
  deal = any_deal(edit rng, sea)
  var outing = set_sail(edit rng, sea, deal)
  while not outing.is_over() {
    before = copy outing.mats
    outing.move_on(edit rng)
    for seat, mat in outing.mats {
      if before[seat].is_here and mat.today() > before[seat].today() {
        expect mat.chose_on == before[seat].today()
      }
    }
  }
}

// The mornings and dusks in `text`, without the news of who came, went or chose.
fn sea_in(text: Str) -> List<Text> {
  shown = (text.cut_text("=== Sea").1 else "").lines()
  shown
    .filter(line => ["  ", "---", "Dusk", "The current"].any(start => line.starts_with(start)))
    .map(line => Text(line))
}

test "a person who comes back is shown what they had been shown, and none of their own iron" (
  seed: u64,
) {
  var rng = random.new(seed)
  sea = Sea.all[rng.below(Sea.all.size)]
  deal = any_deal(edit rng, sea)
  var outing = set_sail(edit rng, sea, deal)
  while not outing.is_over() {
    mat = outing.mats[rng.below(deal.size)]
    if mat.is_here {
      var party = copy outing.party
      come_back(edit party, mat.name)
      recap = sea_in(party.take_outbox(mat.name).text)
      expect recap == sea_in(mat.seen)
      for line in recap {
        expect line.contains("??") == line.starts_with("  {mat.name} ")
      }
    }

    outing.move_on(edit rng)
  }
}

// What the rock says that a wild mat did on the day after `days` days, when its bay was dealt
// `iron`, and a friend chose `line` that day just before the mat stood in.
fn stand_in_deed(sea: Sea, iron: Int, days: Int, line: Str) -> Text {
  var party = party_of(["ann", "bob"])
  with Random = RiggedLuck { numbers: [4, iron - sea.least_iron] } { party.act("ann", :start(sea)) }
  var outing = Outing { party, mats: [] }
  for _ in 0..days {
    outing.type_in("ann", "make 1 send bob 1")
    outing.type_in("bob", "make 0")
  }

  outing.type_in("ann", line)
  outing.party.leave("bob")
  outing.party.act("ann", :stop) catch _ {}
  deed = unwrapped(rock_in(outing.party.take_outbox("ann").text)).cut_text("bob (wild)").1
    else panic("no deed")
  deed.cut('.').0
}

test "a stand-in's choice depends on neither its own iron nor a friend's plan for today" {
  sea = each(Sea.all)
  days = each(0..sea.days)
  expect stand_in_deed(sea, sea.least_iron, days, "make 0") == stand_in_deed(
    sea,
    each(sea.least_iron, sea.most_iron),
    days,
    each("make 0", "make 5 send bob 3"),
  )
}

// These people have just started sea 1. The first two were dealt 16 and 12 iron.
fn first_morning(names: [Name]) -> Outing {
  var party = party_of(names)
  with Random = RiggedLuck { numbers: [6, 2] } { party.act(names[0], :start(:shallows)) }
  Outing { party, mats: [] }
}

fn Outing.reply_to(edit self, name: Name, line: Str) -> Text {
  _ = @party.take_outbox(name)
  @type_in(name, line)
  @party.take_outbox(name).text
}

test "dusk waits for a person who comes back, so their line is played on the day they saw" {
  var outing = first_morning(["ann", "bob"])
  outing.type_in("ann", "make 3 send bob 1")
  outing.type_in("bob", "make 5 send ann 3")
  outing.party.leave("bob")
  come_back(edit outing.party, "bob")
  recap = outing.party.take_outbox("bob").text

  expect outing.reply_to("ann", "make 5 send bob 3")
    == "You will make 5 oxygen, and send 3 of it to bob. Waiting for bob.\n"
  expect recap.contains("--- Day 2 of 5") and recap.ends_with("with a hint: make 4 send ann 2\n")
  expect outing.reply_to("bob", "make 3 send ann 1").contains("Dusk falls on day 2.")

  for (hers, his) in [(5, 4), (3, 0), (5, 5)] {
    outing.type_in("ann", "make {hers}")
    outing.type_in("bob", "make {his}")
  }

  ending = outing.party.take_outbox("ann").text
  expect ending.contains("SURPRISE!") and not rock_in(ending).contains("(wild)")
}

test "a plan that a person chose still stands when they come back" {
  var outing = first_morning(["ann", "bob"])
  outing.type_in("bob", "make 4")
  outing.party.leave("bob")
  come_back(edit outing.party, "bob")
  expect outing.party.take_outbox("bob").text.ends_with(
    "You will make 4 oxygen. Waiting for ann.\nThat stands unless you change it before dusk.\n"
  )

  expect outing.reply_to("ann", "make 1").contains("Dusk falls on day 1.")
  expect outing.reply_to("ann", "story").ends_with("Day 1: ann made 1; bob made 4.\n")
}

test "the first choice of a person who came back is announced once, and isn't marked wild" {
  var outing = first_morning(["ann", "bob", "cy"])
  outing.party.leave("bob")
  friends: List<Name> = ["ann", "cy"]
  for name in friends { outing.type_in(name, "make 1") }
  come_back(edit outing.party, "bob")
  for name in friends { _ = outing.party.take_outbox(name) }

  for line in ["make 2", "make 3"] { outing.type_in("bob", line) }
  for name in friends {
    expect outing.party.take_outbox(name).text == "bob has chosen.\n"
  }

  for name in friends { outing.type_in(name, "make 1") }
  story = outing.reply_to("ann", "story")
  expect story.contains("Day 1: ann made 1; bob (wild) made ")
  expect story.ends_with("Day 2: ann made 1; bob made 3; cy made 1.\n")
}

test "a person who came back can be dismissed once the morning is two minutes old" {
  var outing = first_morning(["ann", "bob"])
  dawn = Clock.monotonic()
  outing.party.leave("bob")
  _ = tasks.sleep(100s)
  come_back(edit outing.party, "bob")
  _ = outing.party.take_outbox("ann")
  expect outing.party.dismiss("ann", "bob", dawn + 119s) fails Refusal {
    reason: "It's too early. bob has 1 second left to choose.",
  }

  expect outing.party.dismiss("ann", "bob", dawn + 120s) is not none
  expect outing.party.take_outbox("ann").text == """
    ann has dismissed bob, so a wild mat stands in. Here: ann, bob (wild).
    A stand-in reads all hints by the custom, whatever you had agreed.

    """

  expect outing.reply_to("ann", "make 1").contains("Dusk falls on day 1.")
  expect outing.reply_to("ann", "story")
    .ends_with("Day 1: ann made 1; bob (wild) made 5 and sent ann 3.\n")
}

test "if a person who came back goes again, a stand-in chooses at once" {
  var outing = first_morning(["ann", "bob"])
  outing.party.leave("bob")
  come_back(edit outing.party, "bob")
  expect outing.reply_to("ann", "make 1") == "You will make 1 oxygen. Waiting for bob.\n"

  outing.party.leave("bob")
  expect outing.reply_to("ann", "story")
    .ends_with("Day 1: ann made 1; bob (wild) made 5 and sent ann 3.\n")
}

test "every sea's opening ends by pointing to its numbers, for each person and on each return" (
  seed: u64,
) {
  var rng = random.new(seed)
  sea = each(Sea.all)
  deal = any_deal(edit rng, sea)
  var outing = set_sail(edit rng, sea, deal)
  while not outing.is_over() {
    for mat in outing.mats {
      if not mat.is_here { continue }
      opening = mat.seen.cut_text("\n--- Day 1 of").0
      expect opening.ends_with("\nIf you play by the custom, type custom for this sea's numbers.\n")
    }

    outing.move_on(edit rng)
  }
}
