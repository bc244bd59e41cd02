// These tests run the real main on a simulated network and clock, so a wait takes no time and a
// race can be repeated.
import tasks
import server/scenarios { checkpoint, close, send_sigterm, wait, write_bytes }

const five_names: List<Text> = ["ann", "bob", "cy", "di", "ed"]

fn with_server(scenario: fn()) {
  scenarios.run(main, settings: ["--listen", "127.0.0.1:8090"], scenario)
}

// Sends a line on the named connection, which stays open, and returns what arrives within a second.
fn send(connection: Str, line: Str) -> Text {
  write_bytes(connection, "{line}\n", 1s).bytes().utf8_lossy()
}

fn receive(connection: Str) -> Text { write_bytes(connection, "", 1s).bytes().utf8_lossy() }

// Each player joins on a connection of the same name, and reads all that they've been sent.
fn gather(party_name: Str, names: [Text]) {
  for name in names {
    expect send(name, "join {party_name} {name}").contains("{name} drifts in.")
  }

  for name in names { _ = receive(name) }
}

test "friends hear each other come and go, and other parties don't" with scenarios {
  with_server(() => {
    expect receive("ann").starts_with("THE FIRST BREATH PARTY\n")
    gather("pool", ["ann"])
    gather("reef", ["zed"])
    gather("pool", ["bob", "cy"])
    expect receive("ann") == "bob drifts in. Here: ann, bob.\ncy drifts in. Here: ann, bob, cy.\n"

    expect write_bytes("bob", "quit\r\n", 1s).is_closed()
    close("cy")
    wait(1s)
    expect receive("ann") == "bob drifts away. Here: ann, cy.\ncy drifts away. Here: ann.\n"
    expect receive("zed") == ""
  })
}

test "a name is taken until its mat leaves" with scenarios {
  with_server(() => {
    gather("pool", ["ann"])
    expect send("other", "join pool ANN").ends_with("That party already has a mat named ann.\n")
    expect send("ann", "join reef ann") == "You are already at a party.\n"
    _ = send("ann", "quit")
    expect send("other", "join pool ann").starts_with("ann drifts in. Here: ann.\n")
  })
}

test "of six who join at once, five get in" with scenarios {
  with_server(() => {
    names = five_names + ["flo"]
    for name in names { _ = receive(name) }
    replies = simulate(only: [], () => tasks.map(names, name => send(name, "join pool {name}")))
    expect replies.count(reply => reply.contains("drifts in.")) == 5
    expect replies.count(reply => reply == "That party already has 5 mats.\n") == 1
  })
}

test "nonsense gets advice, and reaches nobody else" with scenarios {
  with_server(() => {
    expect send("ann", "x".repeat(5000)).ends_with("That line is too long.\n")
    gather("pool", ["ann", "bob"])
    expect send("ann", "bob you have 12").starts_with("Mats have no words")
    expect send("ann", "x".repeat(5000)) == "That line is too long.\n"
    expect send("ann", "help").contains("COMMANDS")
    expect receive("bob") == ""
  })
}

test "a player may wait for hours at a party, but not at the door" with scenarios {
  with_server(() => {
    gather("pool", ["ann"])
    _ = receive("stranger")
    wait(3h)
    expect receive("stranger").contains("you fossilize")
    expect send("ann", "help").contains("COMMANDS")
  })
}

test "a shutdown says goodbye, and doesn't wait for an idle player" with scenarios {
  with_server(() => {
    gather("pool", ["ann"])
    since = checkpoint()
    send_sigterm()
    expect receive("ann").contains("The server is closing")
    expect since.exit_codes() == [0]
  })
}
