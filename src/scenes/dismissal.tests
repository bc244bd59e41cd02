// Dismissing a person who hasn't chosen.
import tasks
import server/scenarios { close, wait, write_bytes }
import ../main { gather, join_for_key, key_line_in, receive, send, stand_in_warning, with_server }

fn wait_until(moment: MonotonicTime) { wait(moment - Clock.monotonic()) }

test "a friend who hasn't chosen in two minutes can be dismissed, and can come back"
    with scenarios {
  with_server(() => {
    gather("pool", ["ann"])
    line = join_for_key("pool", "bob")
    wait(10m)

    // Each morning has its own two minutes.
    var began = Clock.monotonic()
    _ = send("ann", "start")
    today = each(1, 2)
    if today == 2 {
      wait(10m)
      _ = send("ann", "make 0")
      began = Clock.monotonic()
      _ = send("bob", "make 0")
    }

    _ = send("ann", "make 0")
    _ = receive("bob")
    wait_until(began + 119s)
    expect send("ann", "dismiss bob").starts_with("It's too early. bob has ")
    expect receive("bob") == ""

    wait_until(began + 121s)
    expect send("bob", "dismiss ann") == "ann has already chosen.\n"
    expect send("bob", "dismiss bob") == "You can't dismiss yourself. Type quit to leave.\n"
    expect send("ann", "dismiss bob").starts_with(
      "ann has dismissed bob, so a wild mat stands in. Here: ann, bob (wild).\n"
        + "{stand_in_warning}\nDusk falls on day {today}."
    )

    last_words = write_bytes("bob", "", 5s)
    text = last_words.bytes().utf8_lossy()
    expect text.starts_with("ann has dismissed you") and key_line_in(text) == line
    expect last_words.is_closed()
    close("bob")
    wait(1s)
    expect receive("ann") == ""

    expect receive("bob").starts_with("THE FIRST BREATH PARTY\n")
    expect send("bob", line).starts_with("bob is back. Here: ann, bob.\n")
    expect send("ann", "dismiss bob").contains("It's too early. bob has ")
    wait(2m)
    expect send("ann", "dismiss bob").starts_with("ann has dismissed bob, so a wild mat stands in.")
  })
}

test "a dismissed friend who comes back holds up dusk, and can be dismissed again at once"
    with scenarios {
  with_server(() => {
    gather("tidepool", ["ann"])
    line = join_for_key("tidepool", "bob")
    gather("tidepool", ["cy"])
    for typed in ["start", "make 1"] { _ = send("ann", typed) }
    wait(2m)
    expect send("ann", "dismiss bob").starts_with("ann has dismissed bob")
    _ = send("second", line)
    _ = receive("ann")

    expect send("ann", "dismiss cy")
      == "ann has dismissed cy, so a wild mat stands in. Here: ann, bob, cy (wild).\n"
        + stand_in_warning
    expect send("ann", "look").ends_with("You will make 1 oxygen. Waiting for bob.\n")

    reply = send("ann", "dismiss bob")
    expect reply.starts_with("ann has dismissed bob") and reply.contains("Dusk falls on day 1.")
  })
}

test "a friend who is dismissed on the last day is told so, though their seat goes" with scenarios {
  with_server(() => {
    gather("pool", ["ann", "bob"])
    _ = send("ann", "start")
    for _ in 1..=4 {
      for name in ["ann", "bob"] { _ = send(name, "make 0") }
    }

    _ = send("ann", "make 0")
    _ = receive("bob")
    wait(2m)
    expect send("ann", "dismiss bob").contains("\nbob drifts away. Here: ann.\n")

    text = receive("bob")
    expect text.starts_with("ann has dismissed you")
    expect send("second", key_line_in(text)).contains("bob drifts in. Here: ann, bob.\n")
    close("bob")
    wait(1s)
    expect send("second", "look").starts_with("Here: ann, bob.\n")
  })
}

test "of two idle friends who dismiss each other at once, one stays" with scenarios {
  with_server(() => {
    gather("pool", ["ann", "bob"])
    _ = send("ann", "start")
    wait(2m)
    replies = simulate(
      only: [],
      () => tasks.map([("ann", "bob"), ("bob", "ann")], ((host, name)) => {
        send(host, "dismiss {name}") + receive(host)
      }),
    )

    expect replies.count(reply => reply.contains("has dismissed you")) == 1
    stayer = if replies[0].contains("has dismissed you") { "bob" } else { "ann" }
    expect send(stayer, "make 0").contains("Dusk falls on day 1.")
  })
}

test "a dismissal, a choice and a return at once end the day once" with scenarios {
  with_server(() => {
    gather("pool", ["ann"])
    line = join_for_key("pool", "bob")
    for typed in ["start", "make 0"] { _ = send("ann", typed) }
    wait(2m)
    moves: List<(Text, Text)> = [("ann", "dismiss bob"), ("bob", "make 1"), ("second", line)]
    replies = simulate(only: [], () => tasks.map(moves, ((connection, typed)) => {
      // A dismissal takes this long.
      if connection != "ann" { wait(50ms) }
      send(connection, typed)
    }))

    // If his return came first, the day may still be waiting for him.
    var heard = replies[0] + receive("ann")
    if not heard.contains("Dusk falls") {
      _ = send("second", "make 1")
      heard += receive("ann")
    }

    expect heard.count("Dusk falls") == 1 and heard.count("bob is back.") == 1
    is_gone = (heard.cut_text("bob is back.").1 else "").contains("has dismissed bob")
    expect send("ann", "stop").contains("bob drifts away.") == is_gone
  })
}
