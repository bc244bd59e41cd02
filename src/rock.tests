import random
import ./day { Hint, Plan }
import ./game { Game }
import ./helpers { unwrapped }
import ./sea { Sea }
import ./script { Mail, Script, Truth, any_script }

fn Game.retold(self, names: [Text]) -> Text {
  retell(@record() else panic("the sea is over"), names)
}

fn eventful_game() -> Text {
  var played = Game.new(:strait, [10, 19])
  played.dusk([Plan { made: 5, hint: Hint { to: 1, bubbles: 3 } }, Plan { made: 5 }], [3, 3])
  played.dusk([Plan { made: 5 }, Plan { made: 2, hint: Hint { to: 0, bubbles: 1 } }], [3, 3])
  played.dusk([Plan { made: 4 }, Plan { made: 5 }], [6, 3])
  played.dusk([Plan { made: 2 }, Plan { made: 4 }], [3, 3])
  played.dusk([Plan { made: 5 }, Plan { made: 5 }], [3, 3])
  played.retold(["ann", "bob"])
}

test "the rock's widest layer fits in 80 columns" {
  var played = Game.new(:ocean, [10, 35, 35, 35, 35])
  gift = Plan { made: 5, hint: Hint { to: 0, bubbles: 3 } }
  for _ in 0..2 {
    played.dusk([Plan { made: 5 }, gift, gift, gift, gift], [9, 9, 9, 9, 9])
  }

  played.call_off()

  text = played.retold(["a", "b", "c", "d", "e"].map(letter => letter.repeat(10)))
  expect text.contains("|oooooooooooo.....")
  for line in text.lines() { expect line.size < 80 }
}

test "a sea that's called off at once leaves no rock" {
  var played = Game.new(:shallows, [10, 10])
  played.call_off()
  expect played.retold(["ann", "bob"]) == "\nNot one day passed, so there is no rock.\n"
}

test "the rock retells each day, and accounts for every bubble" {
  expect eventful_game() == """

    Two billion years later, somebody splits a rock from The Whispering Strait.

                 o   O        o   O
                O  o  .      O  o  .
               . o O o .    . o O o .
             __________________________
      day 5 (==== 4>0 ====---- 2>0 ----)
            |..........................|
      day 4 (---- 6>4 ----==== 6>2 ====)
            |..........................|
            |^^^^^^^^^^^^^.............|
      day 3 (---- 1>0 ----### 11>6 ####)
            |..........................|
      day 2 (#### 7>1 ####--- 12>11 ---)
            |......o...................|
      day 1 (=== 10>7 ====### 19>12 ###)
            |..................ooo.....|
                  ann          bob

      Each bay's iron, morning > night.  Rust: ### thick, === middling, --- thin
      ... pale chert   o a hint that was sent there   ^^^ volcanic ash

    Read from the bottom up, it says:
      Day 1: ann made 5 and sent bob 3; bob made 5. The current carried 1 bubble
             onward.
      Day 2: ann made 5; bob made 2 and sent ann 1.
      Day 3: ann made 4; bob made 5. The volcano gulped 3 bubbles from ann, and
             belched 6 iron.
      Day 4: ann made 2; bob made 4.
      Day 5: ann made 5; bob made 5. Then ann and bob fizzed into the sky.

    Every bubble is accounted for: 42 made = 35 turned to rust + 3 gulped by the
    volcano + 4 in the sky.

    """
}

fn counted(count: Int) -> Text {
  if count == 1 { "1 bubble" } else { "{count} bubbles" }
}

// `reader` is the seat that asks at sea.
fn true_story(played: Script, truth: Truth, reader: Int? = none) -> Text {
  names = played.names
  var text = "", carried = 0
  for seat, plan in truth.plans {
    text += "{names[seat]} made {plan.made}"
    if plan.hint is some(hint) {
      text += " and sent {names[hint.to]} {hint.bubbles}"
      carried += min(hint.bubbles - 1, played.sea.drift)
    }

    text += if seat < names.size - 1 { "; " } else { "." }
  }

  if carried > 0 { text += " The current carried {counted(carried)} onward." }
  if truth.is_win() {
    all_but_one = names[..names.size - 1].join(", ")
    return "{text} Then {all_but_one} and {names[names.size - 1]} fizzed into the sky."
  }

  for seat, escaped in truth.escaped {
    if escaped == 0 { continue }
    if reader == seat {
      text += " The volcano gulped oxygen from {names[seat]}, and belched fresh iron."
      continue
    }

    text += " The volcano gulped {counted(escaped)} from {names[seat]},"
    text += " and belched {truth.night[seat]} iron."
  }

  text
}

fn true_account(truths: [Truth]) -> Text {
  made = truths.sum(truth => truth.plans.sum(plan => plan.made))
  rusted = truths.sum(truth => truth.rusted.sum())
  gulped = truths.sum(truth => if truth.is_win() { 0 } else { truth.escaped.sum() })
  in_sky = truths.sum(truth => if truth.is_win() { truth.escaped.sum() } else { 0 })
  "{made} made = {rusted} turned to rust + {gulped} gulped by the volcano + {in_sky} in the sky."
}

// Reads the cliff from the bottom up, one bay's column at a time.
fn expect_true_cliff(drawing: Str, played: Script) {
  var rows = drawing.lines().filter(line => not line.is_blank())
  expect (rows.pop() else "").words().list().join(" ") == played.names.join(" ")
  for at, truth in played.truths() {
    has_ash = not truth.is_win() and truth.escaped.sum() > 0
    (chert, band) = (rows.pop() else "", rows.pop() else "")
    ash = if has_ash { rows.pop() else "" } else { "" }
    expect band.starts_with("  day {at + 1} (")
    for bay, rusted in truth.rusted {
      (left, right) = (9 + 13 * bay, 22 + 13 * bay)
      stone = [".", "-", "-", "=", "=", "#"][min(rusted, 5)]
      iron = truth.morning[bay]
      expect band[left..right].replace(stone, "") == " {iron}>{iron - rusted} "
      expect chert[left..right].count("o")
        == truth.plans.sum(plan => if plan.hint?.to == bay { day.size_of(plan.hint) } else { 0 })
      if has_ash {
        expect ash[left..right].count("^") == if truth.escaped[bay] > 0 { 13 } else { 0 }
      }
    }
  }

  // Above the last layer is the surface, and then the sky.
  expect (rows.pop() else "").trim() == "_".repeat(13 * played.names.size)
  expect rows.any(row => row.contains("O")) == played.truths().any(truth => truth.is_win())
}

test "however a sea ends, everyone is sent one rock, and all that it says is true" (seed: u64) {
  var rng = random.new(seed)
  var played = any_script(edit rng, Sea.all[rng.below(Sea.all.size)], 2 + rng.below(4))
  if rng.below(3) == 0 { played.days.truncate(1 + rng.below(played.sea.days)) }

  truths = played.truths()
  endings = played.play()[truths.size - 1]
  rocks = endings.map(mail => after(mail.dusk, "splits a rock from {played.sea.title}."))
  expect rocks.all(each_rock => each_rock == rocks[0])
  expect_true_cliff(rocks[0].cut_text("Each bay's iron").0, played)

  stories = List.filled_by(truths.size, at => "Day {at + 1}: {true_story(played, truths[at])}")
  expect unwrapped(after(rocks[0], "it says:").cut_text("Type start").0)
    == "{stories.join(" ")} Every bubble is accounted for: {true_account(truths)}"
}

fn after(text: Str, marker: Str) -> Text { text.cut_text(marker).1 else panic("no {marker}") }

test "lone fizzes on the last day are each retold with their own belch" {
  var played = Game.new(:shallows, [18, 10, 10])
  for made in [0, 0, 5, 5, 1] {
    played.dusk([Plan { made: 0 }, Plan { made }, Plan { made }], [3, 7, 9])
  }

  expect unwrapped(played.retold(["ann", "bob", "cy"])).contains(
    "1 bubble from bob, and belched 7 iron. The volcano gulped 1 bubble from cy, and belched 9 iron."
  )
}

test "the rock marks each plan that a wild mat chose" {
  var played = Game.new(:shallows, [18, 18])
  played.dusk([Plan { made: 1 }, Plan { made: 2 }], [3, 3])
  played.dusk([Plan { made: 3 }, Plan { made: 4, is_wild: true }], [3, 3])
  played.call_off()
  expect played.retold(["ann", "bob"])
    .contains("  Day 1: ann made 1; bob made 2.\n  Day 2: ann made 3; bob (wild) made 4.\n")
}

test "a line never breaks inside the mark of a wild mat's plan" {
  size = each(1..=10)
  names = ["a", "b", "c", "d", "e"].map(letter => letter.repeat(size))
  var played = Game.new(:shallows, [18; 5])
  played.dusk([Plan { made: 4, is_wild: true }; 5], [3; 5])
  played.call_off()
  for name in names { expect played.retold(names).contains("{name} (wild) made 4") }
}

test "there's no story before the first dusk" {
  played = Game.new(:shallows, [10, 10])
  expect tell_story(played.story(0), ["ann", "bob"]) == "There is no story yet.\n"
}

test "at sea, a mat reads the numbers for a friend's fizz, and never for its own" {
  var played = Game.new(:shallows, [10, 10, 18])
  for made in [5, 5, 2] {
    played.dusk([Plan { made }, Plan { made }, Plan { made: 0 }], [7, 9, 3])
  }

  played.dusk([Plan { made: 0 }; 3], [3; 3])
  expect tell_story(played.story(1), ["ann", "bob", "cy"]) == """
    The story of The Warm Shallows:
      Day 1: ann made 5; bob made 5; cy made 0.
      Day 2: ann made 5; bob made 5; cy made 0.
      Day 3: ann made 2; bob made 2; cy made 0. The volcano gulped 2 bubbles from
             ann, and belched 7 iron. The volcano gulped oxygen from bob, and
             belched fresh iron.
      Day 4: ann made 0; bob made 0; cy made 0.

    """
}

test "each morning, each mat's story is the truth so far, less its own outbursts" (seed: u64) {
  var rng = random.new(seed)
  played = any_script(edit rng, Sea.all[rng.below(Sea.all.size)], 2 + rng.below(4))
  truths = played.truths()
  for today, mail in played.play() {
    for seat, Mail { morning, .. } in mail {
      expect morning.count("There is no story yet.\n") == if today == 0 { 1 } else { 0 }
      expect morning.count("The story of") == if today == 0 { 0 } else { 1 }
      if today == 0 { continue }

      lines = after(morning, "The story of {played.sea.title}:\n").lines()
      told = lines[..lines.find_where(line => not line.starts_with("  ")) else lines.size]
      days = List.filled_by(today, at => "Day {at + 1}: {true_story(played, truths[at], seat)}")
      expect unwrapped(told.join(" ")) == days.join(" ")
      expect told.all(line => line.size < 80)
    }
  }
}
