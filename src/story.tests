// Asks for the story at a real party, whose luck is fixed.
import ./helpers {
  RiggedLuck, arrive, come_back, party_of, reply_to, start_sea, type_in, unwrapped,
}
import ./party { Party }

fn paragraphs_in(ending: Str) -> Text {
  rest = ending.cut_text("Read from the bottom up, it says:\n").1 else panic("no rock in: {ending}")
  rest.cut_text("\nEvery bubble").0
}

test "the story has my guide's hints, and after a win it has all of the rock's days" {
  var party = party_of(["ann"])
  party.invite("ann", "moss")
  start_sea(edit party, "ann", :strait, [20, 15])
  for line in ["make 3 send moss 1", "make 5 send moss 3"] { type_in(edit party, "ann", line) }
  expect reply_to(edit party, "ann", "story") == """
    The story of The Whispering Strait:
      Day 1: ann made 3 and sent moss 1; moss (wild) made 4 and sent ann 2. The
             current carried 1 bubble onward.
      Day 2: ann made 5 and sent moss 3; moss (wild) made 5 and sent ann 3. The
             current carried 2 bubbles onward.

    """

  for made in [5, 5, 2, 0, 5] { type_in(edit party, "ann", "make {made}") }
  ending = party.take_outbox("ann").text
  story = reply_to(edit party, "ann", "story")
  expect story == "The story of The Whispering Strait:\n" + paragraphs_in(ending)
  expect story.count("  Day ") == 7
  expect unwrapped(story)
    .ends_with("Day 7: ann made 5; moss (wild) made 5. Then ann and moss fizzed into the sky.")
}

test "a person who comes back reads what their stand-in chose, but not today's plan" {
  var party = party_of(["ann", "bob"])
  start_sea(edit party, "ann", :shallows, [16, 12])
  type_in(edit party, "ann", "make 1")
  party.leave("bob")
  come_back(edit party, "bob")
  expect reply_to(edit party, "bob", "story")
    == "The story of The Warm Shallows:\n  Day 1: ann made 1; bob (wild) made 5 and sent ann 3.\n"
}

// It's the morning of day 3, and bob has just fizzed alone.
fn after_bobs_fizz() -> Party {
  var party = party_of(["ann", "bob"])
  start_sea(edit party, "ann", :shallows, [18, 10])
  for _ in 1..=2 {
    type_in(edit party, "ann", "make 3 send bob 3")
    with Random = RiggedLuck { numbers: [0, 7 - 3] } { type_in(edit party, "bob", "make 5") }
  }

  party
}

const bobs_fizz = "Day 2: ann made 3 and sent bob 3; bob made 5. "
  + "The volcano gulped 6 bubbles from bob, and belched 7 iron."

test "a mat reads how much it lost and was belched only once the sea is over" {
  var party = after_bobs_fizz()
  expect unwrapped(reply_to(edit party, "ann", "story")).ends_with(bobs_fizz)
  expect unwrapped(reply_to(edit party, "bob", "story"))
    .ends_with("bob made 5. The volcano gulped oxygen from bob, and belched fresh iron.")

  type_in(edit party, "ann", "stop")
  expect unwrapped(reply_to(edit party, "bob", "story")).ends_with(bobs_fizz)
}

test "a newcomer reads the latest sea under its own names, until another begins" {
  var party = after_bobs_fizz()
  type_in(edit party, "ann", "stop")
  ending = party.take_outbox("ann").text
  party.leave("bob")
  arrive(edit party, "cy")
  story = reply_to(edit party, "cy", "story")
  expect story == "The story of The Warm Shallows:\n" + paragraphs_in(ending)
  expect story.count("  Day ") == 2 and unwrapped(story).ends_with(bobs_fizz)

  type_in(edit party, "ann", "start")
  expect reply_to(edit party, "cy", "story") == "There is no story yet.\n"
  type_in(edit party, "ann", "stop")
  expect reply_to(edit party, "cy", "story") == "There is no story yet.\n"
}

test "the story keeps a stand-in who left after the rock, whatever size the party is now" {
  var party = party_of(["bob", "ann"])
  start_sea(edit party, "ann", :shallows, [18, 18])
  party.leave("bob")
  for _ in 1..=5 { type_in(edit party, "ann", "make 0") }
  ending = party.take_outbox("ann").text
  expect ending.contains("The days have run out") and ending.contains("bob drifts away.")

  for name in ["moss", "fern", "reed"][..each(0..=3)] { party.invite("ann", name) }
  expect reply_to(edit party, "ann", "story")
    == "The story of The Warm Shallows:\n" + paragraphs_in(ending)
}
