// Players who flood a party with commands, and players who fall behind in reading.
import tasks
import server/scenarios { wait, write_bytes, write_bytes_until }
import ../main { flood, gather, receive, send, win_by_cheating, with_server }

test "a player who stops reading is dropped, and the rest hear everything and play on"
    with scenarios {
  with_server(() => {
    gather("pool", ["ann", "bob", "cy"])
    for _ in 0..20 {
      expect flood("ann", 20).count("wants to stop") == 20
      expect receive("cy").count("wants to stop") == 20
    }

    expect send("ann", "start").contains("Day 1 of 8")
    expect send("cy", "make 1").ends_with("Waiting for ann and bob.\n")
    wait(2m)
    for name in ["ann", "cy"] {
      expect receive(name).contains("bob has gone, so a wild mat stands in.")
    }

    expect send("cy", "look").ends_with("Waiting for ann.\n")
    _ = send("ann", "stop")
    _ = send("ann", "start 1")
    for ending in win_by_cheating(["ann", "cy"], 5) { expect ending.contains("SURPRISE!") }
  })
}

test "a player who falls far behind is told so, and loses their seat" with scenarios {
  with_server(() => {
    gather("pool", ["ann", "bob"])
    for _ in 0..20 { _ = flood("ann", 20) }

    reply = write_bytes("bob", "", 5s)
    expect reply.bytes().ends_with("the tide took you.\n") and reply.is_closed()
    expect receive("ann") == "bob drifts away. Here: ann.\n"
  })
}

test "a flood of commands doesn't drop a friend who is reading" with scenarios {
  with_server(() => {
    gather("pool", ["ann", "bob"])
    replies = tasks.map(["bob", "ann"], name => {
      if name == "ann" { return flood(name, 300) }
      write_bytes_until(name, "", 20s, _ => false).bytes().utf8_lossy()
    })

    for reply in replies { expect reply.count("wants to stop") == 300 }
  })
}

test "a flood of commands doesn't drop a friend whose link stalls for a second at a time"
    with scenarios {
  with_server(() => {
    gather("pool", ["ann", "bob"])
    replies = tasks.map(["bob", "ann"], name => {
      if name == "ann" { return flood(name, 300) }

      var heard = ""
      for _ in 0..40 {
        wait(1s)
        heard += receive(name)
      }

      heard
    })

    for reply in replies { expect reply.count("wants to stop") == 300 }
  })
}

// In one second, 200 connections each try to join as one mat, repeat some commands, and quit.
test "whatever a mat repeats, even by coming back, a friend hears under 20 KB of it a second"
    with scenarios {
  with_server(() => {
    gather("pool", ["a", "b", "c", "d"].map(letter => letter.repeat(10)))
    commands = each("", "start 5\n") + each("", "make 1\nlook\n") + each("", "stop\n")
    visit = "join pool chatterbox\n{commands.repeat(each(1, 20))}quit"
    (heard, _) = tasks.all(
      () => write_bytes_until("aaaaaaaaaa", "", 1s, _ => false).bytes().size,
      () => tasks.map_index(200, number => {
        wait(5ms * number)
        send("visitor {number}", visit)
      }),
    )

    expect 0 < heard < 20_000
  })
}

test "a flood of invitations is under 20 KB of news a second" with scenarios {
  with_server(() => {
    gather("pool", ["ann", "bob"])
    (heard, _) = tasks.all(
      () => write_bytes_until("ann", "", 1s, _ => false).bytes().size,
      () => send("bob", "invite moss\ndismiss moss\n".repeat(1000)),
    )

    expect 0 < heard < 20_000
  })
}

test "a flood of seas with the widest mornings is under 20 KB of news a second" with scenarios {
  with_server(() => {
    gather("pool", ["aaaaaaaaaa", "chatterbox"])
    for letter in ["b", "c", "d"] { _ = send("chatterbox", "invite {letter.repeat(10)}") }
    _ = receive("aaaaaaaaaa")

    began = Clock.monotonic()
    (heard, _) = tasks.all(
      () => write_bytes_until("aaaaaaaaaa", "", 5s, _ => false).bytes().size,
      () => write_bytes_until("chatterbox", "start 5\nmake 1\nstop\n".repeat(200), 5s, _ => false),
    )

    expect 0 < heard < 20 * (Clock.monotonic() - began).ms()
  })
}
