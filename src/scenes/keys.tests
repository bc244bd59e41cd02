// Who is told a key, and what happens when one doesn't fit or is typed in the wrong place.
import server/scenarios { close, wait }
import ../main {
  five_names, gather, join_for_key, key_in, key_line_in, not_a_name, out_at_sea, receive, send,
  with_server, wrong_key,
}

test "each person is privately told a key of ten random letters" with scenarios {
  with_server(() => {
    var keys = Set<Text>(), letters = Set<u8>()
    gather("pool", ["ann"])
    for _ in 0..40 {
      key = Text(join_for_key("pool", "bob").strip_prefix("join pool bob ") else "")
      expect key.size == 10 and keys.add(key) and not receive("ann").contains(key)
      letters.extend(key.bytes)
      close("bob")
      wait(1s)
    }

    expect letters == Set.of("abcdefghijklmnopqrstuvwxyz".bytes)
  })
}

test "between seas, a wrong key joins as a newcomer, and no key fits an invited mat"
    with scenarios {
  with_server(() => {
    line = join_for_key("pool", "ann")
    _ = send("ann", "invite moss")
    name = each("ann", "moss")
    key = each("wrongwrong", "7")
    expect send("spy", "join pool {name} {key}").ends_with("already has a mat named {name}.\n")
    expect send("spy", line.replace(" ann ", " moss ")).ends_with("a mat named moss.\n")
    expect send("spy", line.replace(" ann ", " bob ")).starts_with("{wrong_key}bob drifts in.")
  })
}

// Drops the named connection, opens it again, and reads the welcome.
fn reconnect(connection: Str) {
  close(connection)
  wait(1s)
  _ = receive(connection)
}

test "a person whose key died between seas is told so, then and at sea" with scenarios {
  with_server(() => {
    gather("pool", ["ann"])
    old_line = join_for_key("pool", "bob")
    _ = receive("ann")
    reconnect("bob")
    greeting = send("bob", old_line)
    new_line = key_line_in(greeting)
    expect greeting.starts_with("{wrong_key}bob drifts in. Here: ann, bob.\nTo get your seat back")
    expect new_line != old_line
    expect receive("ann") == "bob drifts away. Here: ann.\nbob drifts in. Here: ann, bob.\n"

    _ = send("ann", "start")
    reconnect("bob")
    expect send("bob", old_line) == wrong_key + out_at_sea
    expect send("bob", "join pool bob") == out_at_sea
    expect send("bob", new_line).starts_with("bob is back. Here: ann, bob.\n")
  })
}

test "a person who dropped from a sea with only a wild mat is told of their key" with scenarios {
  with_server(() => {
    old_line = join_for_key("pool", "ann")
    for line in ["invite moss", "start"] { _ = send("ann", line) }
    reconnect("ann")
    greeting = send("ann", old_line)
    expect greeting.starts_with("{wrong_key}ann drifts in. Here: ann.\n")
    expect key_line_in(greeting) != old_line
  })
}

test "a join is told that its key doesn't fit exactly when it doesn't, and nobody else is"
    with scenarios {
  with_server(() => {
    dead_key = key_in(join_for_key("pool", "cy"))
    anns_key = key_in(join_for_key("pool", "ann"))
    bobs_key = key_in(join_for_key("pool", "bob"))
    _ = send("cy", "quit")
    _ = send("ann", "invite moss")
    for line in each("look", "start", "invite fern\ninvite reed").lines() { _ = send("ann", line) }
    _ = send("typist", each("", "join cove zed"))

    party = each("pool", "reef")
    name = each("bob", "moss", "cy")
    key = [bobs_key, anns_key, dead_key, "{bobs_key}a", ""][each(0..5)]
    is_wrong = key != "" and not (party == "pool" and name == "bob" and key == bobs_key)
    reply = send("typist", "join {party} {name} {key}")
    expect reply.starts_with(wrong_key) == is_wrong

    rest = reply.trim_prefix(wrong_key)
    expect rest != "" and not (rest + receive("ann") + receive("bob")).contains("doesn't fit")
  })
}

test "a join from a connection that has a seat is refused, after any word about its key"
    with scenarios {
  with_server(() => {
    gather("tidepool", ["ann"])
    key = key_in(join_for_key("tidepool", "bob"))
    _ = receive("ann")

    already_seated = "You are already at a party.\n"
    expect send("bob", "join tidepool bob {key}") == already_seated
    expect send("bob", "join reef {key}") == already_seated
    expect send("bob", "join tidepool bob wrong") == wrong_key + already_seated
    expect send("bob", "join reef bob {key}") == wrong_key + already_seated
    expect receive("ann") == ""
  })
}

test "a join hears first of a wrong key, and of a full party rather than a taken name"
    with scenarios {
  with_server(() => {
    gather("tidepool", ["ann", "bob"])
    _ = receive("second")
    expect send("second", "join tidepool bob wrong")
      == "{wrong_key}That party already has a mat named bob.\n"

    for name in ["moss", "fern", "reed"] { _ = send("ann", "invite {name}") }
    full = "That party already has 5 mats.\n"
    expect send("second", "join tidepool bob wrong") == wrong_key + full
    expect send("ann", "invite bob") == full

    _ = send("ann", "start")
    expect send("second", "join tidepool bob wrong") == wrong_key + out_at_sea
  })
}

test "a key that's typed as a name is refused, and nobody else is told" with scenarios {
  with_server(() => {
    gather("tidepool", ["ann"])
    key = key_in(join_for_key("tidepool", "bob"))
    slips = ["join tidepool {key}", "join tidepool {key.upper_ascii()}", "join tidepool {key} bob"]
    for connection in ["ann", "second"] { _ = receive(connection) }
    for slip in slips { expect send("second", slip) == not_a_name }
    expect send("bob", "invite {key}") == not_a_name
    expect receive("ann") == ""

    _ = send("ann", "start")
    close("bob")
    wait(1s)
    _ = receive("ann")
    for slip in slips { expect send("second", slip) == not_a_name }
    expect receive("ann") == ""
    expect send("second", "join tidepool bob {key}").starts_with("bob is back. Here: ann, bob.\n")
  })
}

test "any seat's key is refused as a name, in place of any other refusal" with scenarios {
  with_server(() => {
    keys = five_names.map(name => key_in(join_for_key("pool", name)))
    _ = send("ann", each("look", "start"))
    _ = receive("second")
    for key in keys {
      expect send("ann", "invite {key}") == not_a_name
      expect send("ann", "join pool {key}") == not_a_name
      expect send("second", "join pool {key}") == not_a_name
    }
  })
}

test "a mistyped key, or the key of another party, is taken as a name" with scenarios {
  with_server(() => {
    gather("tidepool", ["ann"])
    key = key_in(join_for_key("tidepool", "bob"))
    for connection in ["ann", "second", "third"] { _ = receive(connection) }

    mistyped = "{key[..9]}{if key.ends_with("a") { "b" } else { "a" }}"
    news = "{mistyped} drifts in. Here: ann, bob, {mistyped}.\n"
    expect send("second", "join tidepool {mistyped}").starts_with(news)
    expect receive("ann") == news
    expect send("third", "join reef {key}").starts_with("{key} drifts in. Here: {key}.\n")
  })
}

// Each command that takes words, with every run of up to three of these that has the key in it.
fn lines_with(key: Str) -> List<Text> {
  words: List<Text> = ["pool", "bob", key]
  var runs = copy words
  for _ in 2..=3 {
    runs = words + runs.flat_map(run => words.map(word => "{run} {word}"))
  }

  runs.retain(run => run.contains(key))
  ["join", "invite", "dismiss", "start", "make"].flat_map(verb => runs.map(run => "{verb} {run}"))
    + ["{key}", "make 3 send {key} 1"]
}

test "wherever a key is put in a line, on any connection, no friend is shown it" with scenarios {
  with_server(() => {
    gather("pool", ["ann"])
    key = key_in(join_for_key("pool", "bob"))
    _ = send("ann", each("look", "start"))
    is_from_seat = each(true, false)
    for number, line in lines_with(key) {
      _ = send(if is_from_seat { "bob" } else { "bob {number}" }, line)
      expect not send("ann", "look").contains(key)
    }
  })
}
