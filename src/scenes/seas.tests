// Playing a sea, from its start to its rock.
import tasks
import server/scenarios
import ../main { five_names, gather, iron_shown, receive, send, win_by_cheating, with_server }

test "commands that don't fit the moment are refused" with scenarios {
  with_server(() => {
    expect send("ann", "start").ends_with("First join a party, as in: join tidepool ann\n")
    gather("pool", ["ann"])
    expect send("ann", "start") == "One mat is no party. Wait for a friend.\n"
    gather("pool", ["bob"])
    expect send("bob", each("make 1", "stop")) == "No sea has begun. Type start to begin one.\n"

    _ = send("bob", "start")
    expect send("bob", "start") == "You're already at sea.\n"
    expect send("bob", "make 3 send bob 1") == "A hint is for a friend, and not for yourself.\n"
    expect send("bob", "make 3 send cy 1") == "There's no cy here. Here: ann, bob.\n"
    expect send("spy", "join pool spy").contains("That party is out at sea.")
  })
}

test "a plan is secret until dusk, and then its hint rusts the friend's iron" with scenarios {
  with_server(() => {
    gather("pool", ["ann", "bob"])
    before = iron_shown(send("ann", "start"), "bob") else panic("not shown")
    expect iron_shown(receive("bob"), "bob") is none

    expect send("ann", "make 5") == "You will make 5 oxygen. Waiting for bob.\n"
    _ = send("ann", "make 4 send bob 3")
    expect receive("bob") == "ann has chosen.\n"
    expect send("bob", "make 1").contains("ann sends YOU 3 bubbles.")
    expect iron_shown(receive("ann"), "bob") == before - 4
  })
}

test "nothing typed by a friend or a stranger reaches a player but that a plan was chosen"
    with scenarios {
  with_server(() => {
    gather("pool", ["ann", "bob", "cy"])
    _ = send("ann", "start")
    _ = receive("bob")

    for line in [
      "make 1", "make 2 send bob 1", "make 9", "make 3 send di 1", "look", "help", "start",
      "custom", "story", "invite moss", "dismiss bob",
      "join pool bob", "", "bob has 12",
    ] {
      _ = send("ann", line)
      _ = send("spy", line)
    }

    expect send("spy", "quit").ends_with("You drift away.\n")
    expect receive("bob") == "ann has chosen.\n"
  })
}

test "players who choose at once end the day once" with scenarios {
  with_server(() => {
    gather("pool", five_names)
    _ = send("ann", "start")
    replies = simulate(only: [], () => tasks.map(five_names, name => send(name, "make 1")))
    for seat, name in five_names {
      text = replies[seat] + receive(name)
      expect text.count("Dusk falls") == 1 and text.count("Day 2 of 5") == 1
      expect text.contains("has swallowed 1 since")
    }
  })
}

test "a party of any size wins a sea, and moves on to the next" with scenarios {
  with_server(() => {
    names = five_names[..each(2..=5)]
    gather("pool", names)
    expect send("ann", "start").contains("Sea 1: The Warm Shallows")
    for ending in win_by_cheating(names, 5) {
      expect ending.contains("SURPRISE!") and ending.count("\"To") == names.size
    }

    expect send("bob", "start").contains("Sea 2: The Rusty Lagoon")
  })
}

test "everyone is shown the same rock, which begins with the iron that was dealt" with scenarios {
  with_server(() => {
    gather("pool", five_names)
    dealt = iron_shown(send("ann", "start"), "bob") else panic("not shown")
    rocks = win_by_cheating(five_names, 5).map(text => Text(text.cut_text("Two billion").1 else ""))
    expect rocks.all(each_rock => each_rock == rocks[0])

    bottom = rocks[0].lines().first_where(line => line.starts_with("  day 1")) else panic("no rock")
    expect bottom.words().filter(word => word.contains(">"))[1] == "{dealt}>{dealt - 5}"
  })
}

test "a party that runs out of days tries the same sea again" with scenarios {
  with_server(() => {
    gather("pool", ["ann", "bob"])
    _ = send("ann", "start 2")
    for day in 1..=6 {
      _ = send("ann", "make 0")
      expect send("bob", "make 0").contains("The days have run out") == (day == 6)
    }

    expect send("bob", "start").contains("Sea 2: The Rusty Lagoon")
  })
}
