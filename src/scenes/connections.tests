// Bad and unfinished lines, silence, and shutting down.
import server/scenarios { checkpoint, send_sigterm, wait, write_bytes }
import ../main { gather, receive, send, with_server }

test "nonsense gets advice, and reaches nobody else" with scenarios {
  with_server(() => {
    expect send("ann", "x".repeat(5000)).ends_with("That line is too long.\n")
    gather("pool", ["ann", "bob"])
    expect send("ann", "bob you have 12").starts_with("Mats have no words")
    expect send("ann", "x".repeat(5000)) == "That line is too long.\n"
    expect send("ann", "help".pad_end(257)) == "That line is too long.\n"
    expect send("ann", "help".pad_end(256)).contains("COMMANDS")
    expect send("ann", "help").contains("COMMANDS")
    expect receive("bob") == ""
  })
}

test "half a line, or one that never ends, holds up nobody else" with scenarios {
  with_server(() => {
    gather("pool", ["ann", "bob"])
    _ = write_bytes("bob", each("make 5", "x".repeat(5000)), 1s)
    expect send("ann", "start").contains("Day 1 of 5")
    expect send("ann", "make 1") == "You will make 1 oxygen. Waiting for bob.\n"
    expect send("ann", "stop").contains("ann wants to stop")
  })
}

test "a player partway through a line that's too long still sees the sea begin" with scenarios {
  with_server(() => {
    gather("pool", ["ann", "bob"])
    _ = write_bytes("bob", "x".repeat(300), 1s)
    _ = send("ann", "start")
    expect receive("bob").contains("Day 1 of 5")
  })
}

test "wherever a line pauses, its player gets their news, and then one reply" with scenarios {
  with_server(() => {
    gather("pool", ["ann", "bob"])
    _ = send("ann", "start")
    _ = receive("bob")

    // The command comes last, since the end of a long line mustn't be run as a line of its own.
    size = each(6, 256, 257, 512, 513, 5000)
    line = "make 2".pad_start(size) + "\r\n"
    pause = each(1, size / 2, size, size + 1)
    expect write_bytes("bob", line[..pause], 1s).bytes().is_empty()

    _ = send("ann", "make 1")
    expect receive("bob") == "ann has chosen.\n"

    reply = write_bytes("bob", line[pause..], 1s).bytes().utf8_lossy()
    if size <= 256 {
      expect reply.starts_with("You will make 2 oxygen.\n")
    } else {
      expect reply == "That line is too long.\n"
    }

    expect send("bob", "look").starts_with("\n--- Day {if size <= 256 { 2 } else { 1 }} of 5")
  })
}

test "a player may wait for hours at a party, but not at the door" with scenarios {
  with_server(() => {
    gather("pool", ["ann"])
    _ = receive("stranger")
    wait(590s)
    expect receive("stranger") == ""
    wait(20s)
    expect receive("stranger").contains("you fossilize")
    wait(3h)
    expect send("ann", "help").contains("COMMANDS")
  })
}

test "a shutdown says goodbye, and doesn't wait for an idle player" with scenarios {
  with_server(() => {
    gather("pool", ["ann"])
    since = checkpoint()
    send_sigterm()
    expect receive("ann").contains("The server is closing")
    expect since.exit_codes() == [0]
  })
}
