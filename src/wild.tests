// Plays whole seas at a real party, with wild mats in any seats, and people who come and go.
import random { Rng }
import tasks
import ./command { Name }
import ./helpers {
  any_deal, arrive, come_back, five_names, party_of, reply_to, start_sea, type_in, unwrapped,
}
import ./newcomer
import ./party { Party, Refusal }
import ./sea { Sea }

// `seen` is all that a person has read on their latest connection. `chose_on` is the day that they
// were looking at when they last typed a plan.
data Mat { name: Name, is_invited: Bool, is_here: Bool, seen: Text = "", chose_on: Int = 0 }

fn Mat.today(self) -> Int { @seen.count("Dusk falls") + 1 }

// A sea in progress. `rng` decides who does what next.
data Outing { rng: Rng, party: Party, mats: List<Mat> = [], rules: Text = "" }

// The seed picks the mats, their iron, and the sea unless one is chosen. The first mat is a person,
// since somebody has to make the party.
fn set_sail(seed: u64, chosen: Sea? = none) -> Outing {
  var rng = random.new(seed)
  sea = chosen else Sea.all[rng.below(Sea.all.size)]
  deal = any_deal(edit rng, sea, 2 + rng.below(4))
  var outing = Outing { rng, party: party_of([]) }
  for seat, name in five_names[..deal.size] {
    is_invited = seat > 0 and outing.rng.below(3) == 0
    if is_invited {
      outing.party.invite(five_names[0], name)
    } else {
      arrive(edit outing.party, name)
    }

    outing.mats.push(Mat { name, is_invited, is_here: not is_invited })
  }

  start_sea(edit outing.party, five_names[0], sea, deal)
  outing.read_news()
  outing.party.act(five_names[0], :custom)
  outing.rules = outing.party.take_outbox(five_names[0]).text
  outing
}

fn Outing.read_news(edit self) {
  for edit mat in @mats {
    if mat.is_here { mat.seen += @party.take_outbox(mat.name).text }
  }
}

fn Outing.is_over(self) -> Bool {
  @mats.any(mat => mat.is_here and mat.seen.contains("splits a rock"))
}

// One person follows the custom, leaves, is dismissed or comes back. One always stays.
fn Outing.move_on(edit self) {
  seat = @rng.below(@mats.size)
  mat = copy @mats[seat]
  if mat.is_invited { return }

  friend = @mats
    .first_where(other => other.is_here and other.name != mat.name)
    .map(other => Name(other.name))
  match @rng.below(6) {
    0 => {
      come_back(edit @party, mat.name)
      @mats[seat] = Mat { ..mat, is_here: true, seen: "" }
    }
    1 if mat.is_here and friend is not none => {
      @party.leave(mat.name)
      @mats[seat].is_here = false
    }
    2 if mat.is_here and friend is some(host) => {
      _ = @party.dismiss(host, mat.name, Clock.monotonic() + 2m) catch _ { return }
      @mats[seat].is_here = false
    }
    else => if mat.is_here {
      type_in(edit @party, mat.name, newcomer.next_line(@rules, mat.seen))
      @mats[seat].chose_on = mat.today()
    }
  }

  @read_news()
}

fn rock_in(text: Str) -> Str {
  text.cut_text("splits a rock").1 else panic("no rock in: {text}")
}

test "people who follow the custom win, whichever seats are wild and whoever comes and goes" (
  seed: u64,
) {
  var outing = set_sail(seed)
  while not outing.is_over() { outing.move_on() }

  people = outing.mats.filter(mat => mat.is_here)
  for mat in people {
    expect mat.seen.contains("SURPRISE!") and rock_in(mat.seen) == rock_in(people[0].seen)
  }

  // Only the stand-ins have gone.
  outing.party.act(people[0].name, :look)
  stayers = outing.mats.filter(mat => mat.is_here or mat.is_invited)
  roll = stayers.map(mat => if mat.is_invited { "{mat.name} (wild)" } else { Text(mat.name) })
  expect outing.party.take_outbox(people[0].name).text.starts_with("Here: {roll.join(", ")}.\n")
}

test "whoever comes and goes, no dusk falls on a person until they've chosen that day's plan" (
  seed: u64,
) {
  var outing = set_sail(seed)
  while not outing.is_over() {
    before = copy outing.mats
    outing.move_on()
    for seat, mat in outing.mats {
      if before[seat].is_here and mat.today() > before[seat].today() {
        expect mat.chose_on == before[seat].today()
      }
    }
  }
}

// The mornings and dusks in `text`, without the news of who came, went or chose.
fn sea_in(text: Str) -> List<Text> {
  shown = (text.cut_text("=== Sea").1 else "").lines()
  shown
    .filter(line => ["  ", "---", "Dusk", "The current"].any(start => line.starts_with(start)))
    .map(line => Text(line))
}

test "a person who comes back is shown what they had been shown, and none of their own iron" (
  seed: u64,
) {
  var outing = set_sail(seed)
  while not outing.is_over() {
    seat = outing.rng.below(outing.mats.size)
    mat = outing.mats[seat]
    if mat.is_here {
      var party = copy outing.party
      come_back(edit party, mat.name)
      recap = sea_in(party.take_outbox(mat.name).text)
      expect recap == sea_in(mat.seen)
      for line in recap {
        expect line.contains("??") == line.starts_with("  {mat.name} ")
      }
    }

    outing.move_on()
  }
}

test "every sea's opening ends by pointing to its numbers, for each person and on each return" (
  seed: u64,
) {
  var outing = set_sail(seed, each(Sea.all))
  while not outing.is_over() {
    for mat in outing.mats {
      if not mat.is_here { continue }
      opening = mat.seen.cut_text("\n--- Day 1 of").0
      expect opening.ends_with("\nIf you play by the custom, type custom for this sea's numbers.\n")
    }

    outing.move_on()
  }
}

// What the rock says that a wild mat did on the day after `days` days, when its bay was dealt
// `iron`, and a friend chose `line` that day just before the mat stood in.
fn stand_in_deed(sea: Sea, iron: Int, days: Int, line: Str) -> Text {
  var party = party_of(["ann", "bob"])
  start_sea(edit party, "ann", sea, [sea.least_iron + 4, iron])
  for _ in 0..days {
    type_in(edit party, "ann", "make 1 send bob 1")
    type_in(edit party, "bob", "make 0")
  }

  type_in(edit party, "ann", line)
  party.leave("bob")
  party.act("ann", :stop) catch _ {}
  deed =
    unwrapped(rock_in(party.take_outbox("ann").text)).cut_text("bob (wild)").1 else panic("no deed")
  deed.cut('.').0
}

test "a stand-in's choice depends on neither its own iron nor a friend's plan for today" {
  sea = each(Sea.all)
  days = each(0..sea.days)
  expect stand_in_deed(sea, sea.least_iron, days, "make 0") == stand_in_deed(
    sea,
    each(sea.least_iron, sea.most_iron),
    days,
    each("make 0", "make 5 send bob 3"),
  )
}

// These two or three people have just started sea 1.
fn first_morning(names: [Name]) -> Party {
  var party = party_of(names)
  start_sea(edit party, names[0], :shallows, [16, 12, 10][..names.size])
  party
}

test "dusk waits for a person who comes back, so their line is played on the day they saw" {
  var party = first_morning(["ann", "bob"])
  type_in(edit party, "ann", "make 3 send bob 1")
  type_in(edit party, "bob", "make 5 send ann 3")
  party.leave("bob")
  come_back(edit party, "bob")
  recap = party.take_outbox("bob").text

  expect reply_to(edit party, "ann", "make 5 send bob 3")
    == "You will make 5 oxygen, and send 3 of it to bob. Waiting for bob.\n"
  expect recap.contains("--- Day 2 of 5") and recap.ends_with("with a hint: make 4 send ann 2\n")
  expect reply_to(edit party, "bob", "make 3 send ann 1").contains("Dusk falls on day 2.")

  for (hers, his) in [(5, 4), (3, 0), (5, 5)] {
    type_in(edit party, "ann", "make {hers}")
    type_in(edit party, "bob", "make {his}")
  }

  ending = party.take_outbox("ann").text
  expect ending.contains("SURPRISE!") and not rock_in(ending).contains("(wild)")
}

test "a plan that a person chose still stands when they come back" {
  var party = first_morning(["ann", "bob"])
  type_in(edit party, "bob", "make 4")
  party.leave("bob")
  come_back(edit party, "bob")
  expect party.take_outbox("bob").text.ends_with(
    "You will make 4 oxygen. Waiting for ann.\nThat stands unless you change it before dusk.\n"
  )

  expect reply_to(edit party, "ann", "make 1").contains("Dusk falls on day 1.")
  expect reply_to(edit party, "ann", "story").ends_with("Day 1: ann made 1; bob made 4.\n")
}

test "the first choice of a person who came back is announced once, and isn't marked wild" {
  var party = first_morning(["ann", "bob", "cy"])
  party.leave("bob")
  friends: List<Name> = ["ann", "cy"]
  for name in friends { type_in(edit party, name, "make 1") }
  come_back(edit party, "bob")
  for name in friends { _ = party.take_outbox(name) }

  for line in ["make 2", "make 3"] { type_in(edit party, "bob", line) }
  for name in friends { expect party.take_outbox(name).text == "bob has chosen.\n" }

  for name in friends { type_in(edit party, name, "make 1") }
  story = reply_to(edit party, "ann", "story")
  expect story.contains("Day 1: ann made 1; bob (wild) made ")
  expect story.ends_with("Day 2: ann made 1; bob made 3; cy made 1.\n")
}

test "a person who came back can be dismissed once the morning is two minutes old" {
  var party = first_morning(["ann", "bob"])
  dawn = Clock.monotonic()
  party.leave("bob")
  _ = tasks.sleep(100s)
  come_back(edit party, "bob")
  _ = party.take_outbox("ann")
  expect party.dismiss("ann", "bob", dawn + 119s) fails Refusal {
    reason: "It's too early. bob has 1 second left to choose.",
  }

  expect party.dismiss("ann", "bob", dawn + 120s) is not none
  expect party.take_outbox("ann").text == """
    ann has dismissed bob, so a wild mat stands in. Here: ann, bob (wild).
    A stand-in reads all hints by the custom, whatever you had agreed.

    """

  expect reply_to(edit party, "ann", "make 1").contains("Dusk falls on day 1.")
  expect reply_to(edit party, "ann", "story")
    .ends_with("Day 1: ann made 1; bob (wild) made 5 and sent ann 3.\n")
}

test "if a person who came back goes again, a stand-in chooses at once" {
  var party = first_morning(["ann", "bob"])
  party.leave("bob")
  come_back(edit party, "bob")
  expect reply_to(edit party, "ann", "make 1") == "You will make 1 oxygen. Waiting for bob.\n"

  party.leave("bob")
  expect reply_to(edit party, "ann", "story")
    .ends_with("Day 1: ann made 1; bob (wild) made 5 and sent ann 3.\n")
}
