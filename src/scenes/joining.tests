// Joining and leaving a party, and how parties are kept apart.
import tasks
import server/scenarios { close, wait, write_bytes }
import ../main {
  five_names, gather, join_for_key, key_line_in, receive, send, win_by_cheating, with_server,
}

test "friends hear each other come and go, and other parties don't" with scenarios {
  with_server(() => {
    expect receive("ann").starts_with("THE FIRST BREATH PARTY\n")
    gather("pool", ["ann"])
    gather("reef", ["zed"])
    gather("pool", ["bob", "cy"])
    expect receive("ann") == "bob drifts in. Here: ann, bob.\ncy drifts in. Here: ann, bob, cy.\n"

    expect write_bytes("bob", "quit\r\n", 1s).is_closed()
    close("cy")
    wait(1s)
    expect receive("ann") == "bob drifts away. Here: ann, cy.\ncy drifts away. Here: ann.\n"
    expect receive("zed") == ""
  })
}

test "a name is taken until its mat leaves" with scenarios {
  with_server(() => {
    gather("pool", ["ann"])
    expect send("other", "join pool ANN").ends_with("That party already has a mat named ann.\n")
    expect send("ann", "join reef ann") == "You are already at a party.\n"
    _ = send("ann", "quit")
    expect send("other", "join pool ann").starts_with("ann drifts in. Here: ann.\n")
  })
}

test "no mat may be named you, which would pass for each of its friends" with scenarios {
  with_server(() => {
    gather("pool", ["ann"])
    expect send("other", "join pool You").ends_with("and can't be \"you\".\n")
    expect receive("ann") == ""
  })
}

test "of six who join at once, five get in" with scenarios {
  with_server(() => {
    names = five_names + ["flo"]
    for name in names { _ = receive(name) }
    replies = simulate(only: [], () => tasks.map(names, name => send(name, "join pool {name}")))
    expect replies.count(reply => reply.contains("drifts in.")) == 5
    expect replies.count(reply => reply == "That party already has 5 mats.\n") == 1
  })
}

test "two parties with the same names each hear only their own game" with scenarios {
  with_server(() => {
    gather("pool", ["ann", "bob"])
    for name in ["ann", "bob"] { _ = send("other {name}", "join reef {name}") }
    _ = send("other ann", "start 2")
    _ = send("other bob", "make 3 send ann 2")
    seen = send("other bob", "look")
    _ = receive("other ann")

    expect receive("ann") == "" and receive("bob") == ""
    _ = send("ann", "start")
    for ending in win_by_cheating(["ann", "bob"], 5) { expect ending.contains("SURPRISE!") }
    for name in ["ann", "bob"] { _ = send(name, "quit") }
    expect receive("other ann") == "" and receive("other bob") == ""
    expect send("other bob", "look") == seen
  })
}

test "a party is forgotten once everyone has gone, even from the middle of a sea" with scenarios {
  with_server(() => {
    gather("pool", ["ann", "bob"])
    _ = send("ann", "start 4")
    for name in ["ann", "bob"] { close(name) }
    wait(1s)

    gather("pool", ["bob", "ann"])
    expect send("bob", "start").contains("Sea 1: The Warm Shallows")
  })
}

test "a party ends when its last person goes, even at sea" with scenarios {
  with_server(() => {
    old_line = join_for_key("pool", "ann")
    _ = send("ann", "invite moss")
    _ = send("ann", each("look", "start 3"))
    _ = send("ann", "quit")

    reply = send("ann again", old_line)
    expect reply.contains("ann drifts in. Here: ann.\n") and key_line_in(reply) != old_line
    expect send("ann again", "look").contains("Type start for sea 1,")
  })
}
