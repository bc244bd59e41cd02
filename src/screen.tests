import random
import ./command { Name }
import ./day { Hint, Plan }
import ./game { Game }
import ./helpers { unwrapped }
import ./script { Mail, Script, Truth, any_script }

const names: List<Text> = ["ann", "bob", "cy"]
const people = [false; 3]

test "a morning shows the others' iron, and what the viewer's bay has swallowed" {
  var played = Game.new(:shallows, [17, 10, 12])
  played.dusk(
    [Plan { made: 2 }, Plan { made: 5, hint: Hint { to: 0, bubbles: 1 } }, Plan { made: 0 }],
    [3, 3, 3],
  )
  expect morning(played.view(0), names, people) == """

    --- Day 2 of 5 ---
      ann        ?? (your bay began with 10 to 18, and has swallowed 3 since)
      bob         6 ######
      cy         12 ############
    Make 0 to 5 oxygen, as in: make 4, or with a hint: make 4 send bob 2

    """
}

test "a morning marks the wild mats, and keeps its columns straight" {
  played = Game.new(:shallows, [17, 10, 12])
  expect morning(played.view(0), ["ann", "sedge", "cy"], [false, true, false]).contains("""
      ann          ?? (your bay began with 10 to 18, and has swallowed 0 since)
      sedge (wild) 10 ##########
      cy           12 ############
    """)
}

test "a recap has each morning and dusk, with the wild marks that it had then" {
  var played = Game.new(:strait, [17, 10, 12]), diary = Diary.new(played.view(1), people)
  var shown = arrival(:strait) + morning(played.view(1), names, people)
  for are_wild in [[false, true, false], [true, false, false]] {
    expect recap(diary, names) == shown

    gift = Plan { made: 5, hint: Hint { to: 1, bubbles: 2 } }
    played.dusk([gift, Plan { made: 5 }, Plan { made: 0 }], [3, 3, 3])
    diary.add(played.view(1), are_wild)
    shown += dusk(played.view(1), names) + morning(played.view(1), names, are_wild)
  }

  expect recap(diary, names) == shown and shown.contains("YOU fizzed alone")
}

test "dusk tells each player of the hints and the fizzing, from their side" {
  var played = Game.new(:shallows, [10, 18, 18])
  gift = Plan { made: 3, hint: Hint { to: 0, bubbles: 3 } }
  played.dusk([Plan { made: 5 }, gift, gift], [8, 3, 3])
  expect dusk(played.view(0), names) == """

    Dusk falls on day 1.
      ooo bob sends YOU 3 bubbles.
      ooo cy sends YOU 3 bubbles.
      Pffft! YOU fizzed alone.
      The volcano gulps it, and belches 3 to 18 fresh iron into that bay.

    """
  expect dusk(played.view(1), names).contains("You send ann 3 bubbles.")
  expect dusk(played.view(1), names).contains("ann fizzed alone.")
  expect morning(played.view(0), names, people)
    .contains("?? (your bay was refilled with 3 to 18, and has swallowed 0")
  expect morning(played.view(1), names, people).contains("ann         8 ########\n")
}

// Capitals mean nothing to a player, whose own are ignored.
fn dusk_after_hint(to: day.Seat, mats: [Text]) -> Text {
  var played = Game.new(:shallows, [18, 18, 18])
  rest = Plan { made: 0 }
  played.dusk([rest, Plan { made: 2, hint: Hint { to, bubbles: 2 } }, rest], [3, 3, 3])
  dusk(played.view(0), mats).lower_ascii()
}

test "whichever of dusk's words a friend is named, a hint to them doesn't read as my own" {
  for word in dusk_after_hint(0, names).words() {
    mats: List<Text> = ["ann", "bob", Name.of(word) else continue]
    expect dusk_after_hint(2, mats) != dusk_after_hint(0, mats)
  }
}

test "players are told which way the current runs, and what it took" {
  var played = Game.new(:ocean, [20, 20, 20])
  expect morning(played.view(0), names, people).contains("The current runs ann > bob > cy > ann.\n")

  gift = Plan { made: 3, hint: Hint { to: 2, bubbles: 3 } }
  played.dusk([Plan { made: 0 }, gift, Plan { made: 0 }], [3, 3, 3])
  expect dusk(played.view(0), names).contains("cy 3 bubbles. The current takes 2 on to YOU.\n")
  expect morning(played.view(0), names, people).contains("The current runs ann > cy > bob > ann.\n")
  expect morning(played.view(0), names, people).contains("has swallowed 2 since")
}

test "a player is reminded of their plan, and told who has yet to choose" {
  plan = Plan { made: 4, hint: Hint { to: 2, bubbles: 3 } }
  expect progress(none, [true, false, true], names) == ""
  expect progress(plan, [false, true, false], names)
    == "You will make 4 oxygen, and send 3 of it to cy. Waiting for ann and cy.\n"
  expect progress(Plan { made: 0 }, [true, true, true], names) == "You will make 0 oxygen.\n"
}

test "players are told each sea's true iron, days and current" {
  sea = each(Sea.all)
  iron = "{sea.least_iron} to {sea.most_iron} iron"
  expect unwrapped(chart(:shallows)).contains("{sea.number()} {sea.title} {sea.days} days, {iron}")
  expect arrival(sea).contains("Each bay holds {iron}. You have {sea.days} days")
  expect arrival(sea).contains("carries up to {sea.drift} bubble") == (sea.drift > 0)
}

// The bays and the current as the mat at `seat` should see them after the days in `past`.
fn true_bays(played: Script, past: [Truth], seat: Int) -> Text {
  sea = played.sea
  var source = "began with {sea.least_iron}", soaked = 0
  for truth in past {
    soaked += truth.rusted[seat]
    if truth.escaped[seat] > 0 {
      source = "was refilled with 3"
      soaked = 0
    }
  }

  var rows = List<Text>()
  for bay, iron in past.last()?.night else played.deal {
    rows.push(
      if bay == seat {
        "{played.names[bay]} ?? (your bay {source} to {sea.most_iron}, and has swallowed {soaked} since)"
      } else {
        "{played.names[bay]} {iron} {"#".repeat(iron)}"
      }
    )
  }

  last = if past.size + 1 == sea.days { ", the last" } else { "" }
  if sea.drift > 0 {
    var ring = played.names + [played.names[0]]
    if sea == :ocean and past.size % 2 == 1 { ring.reverse() }
    rows.push("The current runs {ring.join(" > ")}.")
  }

  unwrapped("Day {past.size + 1} of {sea.days}{last} --- {rows.join(" ")}")
}

// Each time that the bays are shown in `text`, without the lines that follow them.
fn bays_shown(text: Str) -> List<Text> {
  text.split_text("\n--- ").list()[1..].map(shown => { unwrapped(shown.cut_text("Make 0 to 5").0) })
}

test "each morning and each look shows every player the true bays" (seed: u64) {
  var rng = random.new(seed)
  played = any_script(edit rng, Sea.all[rng.below(Sea.all.size)], 2 + rng.below(4))
  (truths, mail) = (played.truths(), played.play())
  for at in 0..truths.size {
    for seat in 0..played.names.size {
      looks = played.days[at].moves.count(move => move.seat == seat and move.request is :look)
      dawn = if at == 0 { "" } else { mail[at - 1][seat].dusk }
      expect bays_shown(dawn + mail[at][seat].morning)
        == List.filled(1 + looks, true_bays(played, truths[..at], seat))
    }
  }
}

fn true_hints(played: Script, day_number: Int, truth: Truth, called: [Text]) -> List<Text> {
  step = if played.sea == :ocean and day_number % 2 == 0 { -1 } else { 1 }
  var lines = List<Text>()
  for sender, plan in truth.plans {
    hint = plan.hint else continue
    sends = if called[sender] == "YOU" { "You send" } else { "{called[sender]} sends" }
    noun = if hint.bubbles == 1 { "bubble" } else { "bubbles" }
    var line = "{"o".repeat(hint.bubbles)} {sends} {called[hint.to]} {hint.bubbles} {noun}."
    carried = min(hint.bubbles - 1, played.sea.drift)
    onward = called[(hint.to + step).floor_mod(called.size)]
    if carried > 0 { line += " The current takes {carried} on to {onward}." }
    lines.push(line)
  }

  if lines.is_empty() { ["Nobody says a bubble."] } else { lines }
}

test "each dusk tells every player the true hints and fizzes, and how the sea ends" (seed: u64) {
  var rng = random.new(seed)
  played = any_script(edit rng, Sea.all[rng.below(Sea.all.size)], 2 + rng.below(4))
  mail = played.play()
  for at, truth in played.truths() {
    for seat, Mail { dusk: text, .. } in mail[at] {
      var called: List<Text> = played.names.map(name => Text(name))
      called[seat] = "YOU"
      evening = text.cut_text("Dusk falls on day {at + 1}.\n").1 else panic("no dusk")
      lines = evening.cut_text("\n\n").0.lines().map(unwrapped)
      hints = true_hints(played, at + 1, truth, called)
      expect lines[..hints.size] == hints

      fizzing = lines[hints.size..].join(" ")
      if truth.is_win() {
        expect fizzing == "Every bay bubbles over at once!"
      } else {
        expect fizzing.starts_with("Pffft!") == (truth.escaped.sum() > 0)
        expect fizzing.contains("belches 3 to {played.sea.most_iron} ") == (truth.escaped.sum() > 0)
        named = fizzing.cut_text(" fizzed").0.replace(",", "")
        for bay, name in called { expect named.words().has(name) == (truth.escaped[bay] > 0) }
      }

      is_lost = not truth.is_win() and at + 1 == played.sea.days
      expect text.contains("SURPRISE!") == truth.is_win()
      expect unwrapped(text).contains("rusted the whole of {played.sea.title}") == truth.is_win()
      expect text.contains("The days have run out") == is_lost
      expect text.contains("splits a rock") == (truth.is_win() or is_lost)
    }
  }
}
