// Getting a seat back with a key, and what becomes of the connection that held it.
import tasks
import server/scenarios { close, wait, write_bytes, write_bytes_until }
import ../main {
  flood, gather, join_for_key, made_by, out_at_sea, receive, send, with_server, wrong_key,
}

const replaced = "Your key was used on another connection, so this one is closed.\n"

test "a key brings a person back to the sea so far, without their stand-in's plan" with scenarios {
  with_server(() => {
    (anns_line, bobs_line) = (join_for_key("pool", "ann"), join_for_key("pool", "bob"))
    _ = send("ann", "start")
    for name in ["ann", "bob"] { _ = send(name, "make 0") }
    close("bob")
    wait(1s)
    for _ in 2..=3 { _ = send("ann", "make 0") }

    _ = receive("bob")
    expect send("bob", "join pool bob") == out_at_sea
    for line in [anns_line.replace(" ann ", " bob "), bobs_line + "a"] {
      expect send("bob", line) == wrong_key + out_at_sea
    }

    recap = send("bob", bobs_line)
    expect receive("ann") == "bob is back. Here: ann, bob.\n"
    headings = recap.lines().filter(line => line.starts_with("---") or line.starts_with("Dusk"))
    expect headings.map(line => line.words().first_where(word => word[0].is_digit()) else "")
      == ["1", "1.", "2", "2.", "3", "3.", "4"]
    expect recap.count("\n  bob        ?? (") == 2 and recap.count("\n  bob (wild) ?? (") == 2
    expect recap.ends_with("with a hint: make 4 send ann 2\n")
    expect not (recap + send("bob", "look")).contains("You will make")

    expect send("bob", "make 1") == "You will make 1 oxygen. Waiting for ann.\n"
    expect receive("ann") == "bob has chosen.\n"
    expect send("ann", "make 0").starts_with("You will make 0 oxygen.\n\nDusk falls on day 4.")
    expect send("ann", "make 0") == "You will make 0 oxygen. Waiting for bob.\n"

    ending = send("bob", "make 2")
    expect made_by("bob", ending) == [0, 1, 2] and made_by("bob (wild)", ending).size == 2
    expect send("bob", "look").starts_with("Here: ann, bob.\n")
  })
}

test "between seas, a person who comes back is told how to start, and no key" with scenarios {
  with_server(() => {
    gather("tidepool", ["ann"])
    line = join_for_key("tidepool", "bob")
    for connection in ["ann", "second"] { _ = receive(connection) }

    news = "bob is back. Here: ann, bob.\n"
    expect send("second", line)
      == "{news}When everyone is here, type start. Type look to see the seas.\n"
    expect receive("ann") == news
    last_words = write_bytes("bob", "", 5s)
    expect last_words.bytes() == replaced.bytes and last_words.is_closed()
  })
}

test "a key takes the seat from an old connection, at sea or in a full party" with scenarios {
  with_server(() => {
    gather("pool", ["ann"])
    line = join_for_key("pool", "bob")
    _ = send("ann", "start")
    _ = send("ann", "make 1")
    _ = receive("bob")

    expect send("second", line).ends_with("make 4 send ann 2\n")
    last_words = write_bytes("bob", "", 5s)
    expect last_words.bytes() == replaced.bytes and last_words.is_closed()
    close("bob")
    wait(1s)
    expect receive("ann") == "bob is back. Here: ann, bob.\n"
    expect send("second", "make 1").contains("Dusk falls on day 1.")

    _ = send("ann", "stop")
    gather("pool", ["cy", "di", "ed"])
    expect send("third", "join pool bob wrong").ends_with("That party already has 5 mats.\n")
    expect send("third", line).starts_with("bob is back. Here: ann, bob, cy, di, ed.\n")
    expect receive("second").ends_with(replaced)
  })
}

test "what an old connection had already typed does nothing once its seat is taken" with scenarios {
  with_server(() => {
    gather("pool", ["ann"])
    line = join_for_key("pool", "bob")
    _ = receive("ann")

    // The old connection is waiting out the pace of its command when the key arrives.
    _ = tasks.all(
      () => send("bob", each("start", "invite moss") + "\nquit"),
      () => {
        wait(20ms)
        send("second", line)
      },
    )

    expect receive("ann") == "bob is back. Here: ann, bob.\n"
    expect send("second", "look").starts_with("Here: ann, bob.\n")
  })
}

test "an old connection that's slow to read can outlast its party" with scenarios {
  with_server(() => {
    line = join_for_key("pool", "bob")
    gather("pool", ["ann"])

    // This fills bob's link, and part of his outbox.
    _ = flood("ann", 160)
    _ = send("second", line)
    for name in ["ann", "second"] { _ = send(name, "quit") }
    expect send("third", "join pool bob").contains("bob drifts in. Here: bob.\n")

    unread = receive("bob")
    expect unread.size > 70_000 and unread.count("wants to stop") == 160
    expect unread.ends_with(replaced)
    close("bob")
    wait(1s)
    expect send("third", "look").starts_with("Here: bob.\n")
  })
}

test "many connections with one key take turns, at the pace of any other join" with scenarios {
  with_server(() => {
    gather("pool", ["ann"])
    line = join_for_key("pool", "bob")
    _ = send("ann", each("look", "start"))
    began = Clock.monotonic()
    (heard, _) = tasks.all(
      () => write_bytes_until("ann", "", 1s, _ => false).bytes().utf8_lossy(),
      () => tasks.map_index(60, number => send("bob {number}", line)),
    )

    expect 10 < heard.count("bob is back.") <= 1 + (Clock.monotonic() - began).ms() / 50

    // Each gets its turn, and one is left with the seat.
    wait(5s)
    news = heard + receive("ann")
    expect news == "bob is back. Here: ann, bob.\n".repeat(60)
    replies = tasks.map_index(60, number => send("bob {number}", "custom"))
    expect replies.count(reply => reply.contains("THE CUSTOM")) == 1
  })
}
