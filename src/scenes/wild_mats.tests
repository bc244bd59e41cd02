// Wild mats who are invited, and those who stand in for a person who has gone.
import tasks
import server/scenarios { close, wait }
import ../helpers { unwrapped }
import ../main { gather, iron_shown, made_by, receive, send, stand_in_warning, with_server }
import ../newcomer

const wild_names: List<Text> = ["moss", "fern", "reed", "kelp"]

test "wild mats are seated at the end of the ring, under the usual rules" with scenarios {
  with_server(() => {
    expect send("ann", "invite moss").ends_with("First join a party, as in: join tidepool ann\n")
    gather("pool", ["ann"])
    expect send("ann", "invite moss").starts_with("moss drifts in. Here: ann, moss (wild).\n")
    expect send("ann", "invite moss") == "That party already has a mat named moss.\n"
    expect send("ann", "invite ann") == "That party already has a mat named ann.\n"
    expect send("ann", "invite you").ends_with("and can't be \"you\".\n")
    for name in ["fern", "reed", "kelp"] { _ = send("ann", "invite {name}") }
    expect send("ann", "invite sedge") == "That party already has 5 mats.\n"
    expect send("bob", "join pool bob").ends_with("That party already has 5 mats.\n")

    expect send("ann", "dismiss fern")
      == "fern drifts away. Here: ann, moss (wild), reed (wild), kelp (wild).\n"
    expect send("bob", "join pool bob")
      .starts_with("bob drifts in. Here: ann, moss (wild), reed (wild), kelp (wild), bob.\n")
    expect send("bob", "dismiss fern").starts_with("There's no fern here.")
    expect send("bob", "dismiss ann") == "Between seas, only a wild mat can be dismissed.\n"
  })
}

test "one person wins each sea with any number of wild mats, by doing what custom says"
    with scenarios {
  with_server(() => {
    gather("pool", ["ann"])
    for name in wild_names[..each(1..=4)] { _ = send("ann", "invite {name}") }
    for number, days in [5, 6, 7, 7, 8] {
      rules = send("ann", "custom")
      var seen = send("ann", "start")
      expect seen.contains("=== Sea {number + 1}:") and seen.contains("\n  ann         ?? (")
      expect iron_shown(seen, "moss (wild)") is not none
      expect send("ann", "invite sedge") == "Wild mats can only be invited between seas.\n"
      expect send("ann", "dismiss moss") == "A wild mat can only be dismissed between seas.\n"

      for day in 1..=days {
        reply = send("ann", newcomer.next_line(rules, seen))
        expect reply.contains("Dusk falls on day {day}.") and not reply.contains("has chosen")
        seen += reply
      }

      expect seen.contains("SURPRISE!")
      expect send("ann", "look").starts_with("Here: ann, moss (wild)")
    }
  })
}

test "a wild mat plays on when nobody hints, and makes 5 on the last day" with scenarios {
  with_server(() => {
    gather("pool", ["ann"])
    for line in ["invite moss", "start", "make 0", "make 0", "make 0", "make 0"] {
      _ = send("ann", line)
    }

    ending = send("ann", "make 0")
    made = made_by("moss (wild)", ending)
    expect made[2..] == [5, 1, 5] and made_by("moss", ending).is_empty()
    expect made_by("ann", ending) == [0, 0, 0, 0, 0]

    words = unwrapped(ending.cut_text("accounted for:").1 else "").words().list()
    totals = words.filter_map(word => word.to_int())
    expect totals[0] == made.sum() and totals[0] == totals[1] + totals[2] + totals[3]
  })
}

test "a sea goes on when a player vanishes, and is called off when one stops it" with scenarios {
  with_server(() => {
    gather("pool", ["ann", "bob", "cy"])
    _ = send("ann", "start")
    _ = send("ann", "make 3 send cy 2")
    close("bob")
    wait(1s)
    expect receive("cy").ends_with(
      "bob has gone, so a wild mat stands in. Here: ann, bob (wild), cy.\n{stand_in_warning}"
    )
    expect send("cy", "dismiss bob") == "A wild mat can only be dismissed between seas.\n"

    ending = send("cy", "stop")
    expect ending.contains("cy wants to stop, so this sea is called off.")
    expect ending.contains("no rock.\n\nbob drifts away. Here: ann, cy.\n")

    expect send("cy", "start").contains("Day 1 of 5")
    expect send("cy", "make 1") == "You will make 1 oxygen. Waiting for ann.\n"
    expect send("ann", "stop").contains("ann wants to stop, so this sea is called off.")
  })
}

test "a stopped sea's rock leaves out today's plans, and then its stand-in goes" with scenarios {
  with_server(() => {
    gather("tidepool", ["ann", "bob"])
    for line in ["start", "make 1"] { _ = send("ann", line) }
    for line in ["make 2 send ann 1", "make 4"] { _ = send("bob", line) }
    close("bob")
    wait(1s)
    _ = receive("ann")

    ending = send("ann", "stop")
    expect ending.starts_with("\nann wants to stop, so this sea is called off.\n")
    expect not ending.lower_ascii().contains("day 2")
    expect ending.ends_with("""
      Read from the bottom up, it says:
        Day 1: ann made 1; bob made 2 and sent ann 1.

      Every bubble is accounted for: 3 made = 3 turned to rust + 0 gulped by the
      volcano + 0 in the sky.

      bob drifts away. Here: ann.

      Type start for sea 1, The Warm Shallows.

      """)
    expect send("ann", "start") == "One mat is no party. Wait for a friend.\n"
  })
}

test "wild mats stand in for friends who go, and leave after the rock" with scenarios {
  with_server(() => {
    gather("pool", ["ann", "bob", "cy"])
    _ = send("ann", "start")
    _ = send("bob", "make 4 send cy 2")
    close("bob")
    wait(1s)
    for name in ["ann", "cy"] {
      expect receive(name).contains("bob has gone, so a wild mat stands in.")
    }

    expect send("ann", "make 0") == "You will make 0 oxygen. Waiting for cy.\n"
    expect send("cy", "make 0").contains("bob sends YOU 2 bubbles.")
    expect iron_shown(receive("ann"), "bob (wild)") is not none

    _ = send("ann", "make 0")
    _ = send("cy", "quit")
    expect receive("ann").starts_with(
      "cy has gone, so a wild mat stands in. Here: ann, bob (wild), cy (wild).\n"
        + "{stand_in_warning}\nDusk falls on day 2."
    )

    for _ in 3..=4 { _ = send("ann", "make 0") }
    ending = send("ann", "make 0")
    expect ending.contains("Day 1: ann made 0; bob made 4 and sent cy 2; cy made 0.\n")
    expect made_by("bob (wild)", ending).size == 4 and made_by("cy (wild)", ending).size == 4
    expect send("ann", "look").starts_with("Here: ann.\n")
  })
}

test "whoever vanishes as the last plan is chosen, the rest see one dusk" with scenarios {
  with_server(() => {
    gather("pool", ["ann", "bob", "cy", "di"])
    _ = send("ann", "start")
    for name in ["ann", "bob", "cy"] { _ = send(name, "make 2") }
    for name in ["ann", "di"] { _ = receive(name) }

    replies = simulate(only: [], () => tasks.map(["bob", "cy", "di"], name => {
      if name == "di" { return send(name, "make 2") }
      close(name)
      ""
    }))

    wait(1s)
    texts = [receive("ann"), replies[2] + receive("di")]
    for text in texts {
      expect text.count("stands in") == 2
      expect text.count("Dusk falls") == 1 and text.count("Day 2 of 5") == 1
    }

    ending = send("ann", "stop")
    expect receive("di") == ending
    expect ending.contains("Day 1: ann made 2; bob made 2; cy made 2; di made 2.\n")
    expect ending.contains("\nbob drifts away. cy drifts away. Here: ann, di.\n")
    expect send("di", "start").contains("Day 1 of 5")
  })
}

test "a stand-in who ends the sea leaves, and an invited mat stays" with scenarios {
  with_server(() => {
    gather("pool", ["bob", "ann"])
    for line in ["invite moss", "start"] { _ = send("ann", line) }
    for _ in 1..=4 {
      for name in ["bob", "ann"] { _ = send(name, "make 0") }
    }

    _ = send("ann", "make 0")
    _ = send("bob", "quit")
    ending = receive("ann")
    expect made_by("bob (wild)", ending) == [5]
    expect ending.contains("\nbob drifts away. Here: ann, moss (wild).\n")
    expect send("ann", "start").contains("Day 1 of 5")
  })
}
