// These tests run the real main on a simulated network and clock, so a wait takes no time and a
// race can be repeated.
import tasks
import server/scenarios { checkpoint, close, send_sigterm, wait, write_bytes, write_bytes_until }
import ./newcomer
import ./script { unwrapped }

const five_names: List<Text> = ["ann", "bob", "cy", "di", "ed"]

fn with_server(scenario: fn()) {
  scenarios.run(main, settings: ["--listen", "127.0.0.1:8090"], scenario)
}

// Sends a line on the named connection, which stays open, and returns what arrives within a second.
fn send(connection: Str, line: Str) -> Text {
  write_bytes(connection, "{line}\n", 1s).bytes().utf8_lossy()
}

fn receive(connection: Str) -> Text { write_bytes(connection, "", 1s).bytes().utf8_lossy() }

// Each player joins on a connection of the same name, and reads all that they've been sent.
fn gather(party_name: Str, names: [Text]) {
  for name in names {
    expect send(name, "join {party_name} {name}").contains("{name} drifts in.")
  }

  for name in names { _ = receive(name) }
}

fn key_line_in(text: Str) -> Text {
  text.lines().first_where(line => line.starts_with("join ")) else panic("no key in: {text}")
}

// Joins on a connection of the same name, and returns the line that gets the seat back.
fn join_for_key(party_name: Str, name: Str) -> Text {
  key_line_in(send(name, "join {party_name} {name}"))
}

test "friends hear each other come and go, and other parties don't" with scenarios {
  with_server(() => {
    expect receive("ann").starts_with("THE FIRST BREATH PARTY\n")
    gather("pool", ["ann"])
    gather("reef", ["zed"])
    gather("pool", ["bob", "cy"])
    expect receive("ann") == "bob drifts in. Here: ann, bob.\ncy drifts in. Here: ann, bob, cy.\n"

    expect write_bytes("bob", "quit\r\n", 1s).is_closed()
    close("cy")
    wait(1s)
    expect receive("ann") == "bob drifts away. Here: ann, cy.\ncy drifts away. Here: ann.\n"
    expect receive("zed") == ""
  })
}

test "a name is taken until its mat leaves" with scenarios {
  with_server(() => {
    gather("pool", ["ann"])
    expect send("other", "join pool ANN").ends_with("That party already has a mat named ann.\n")
    expect send("ann", "join reef ann") == "You are already at a party.\n"
    _ = send("ann", "quit")
    expect send("other", "join pool ann").starts_with("ann drifts in. Here: ann.\n")
  })
}

test "no mat may be named you, which would pass for each of its friends" with scenarios {
  with_server(() => {
    gather("pool", ["ann"])
    expect send("other", "join pool You").ends_with("and can't be \"you\".\n")
    expect receive("ann") == ""
  })
}

test "of six who join at once, five get in" with scenarios {
  with_server(() => {
    names = five_names + ["flo"]
    for name in names { _ = receive(name) }
    replies = simulate(only: [], () => tasks.map(names, name => send(name, "join pool {name}")))
    expect replies.count(reply => reply.contains("drifts in.")) == 5
    expect replies.count(reply => reply == "That party already has 5 mats.\n") == 1
  })
}

test "nonsense gets advice, and reaches nobody else" with scenarios {
  with_server(() => {
    expect send("ann", "x".repeat(5000)).ends_with("That line is too long.\n")
    gather("pool", ["ann", "bob"])
    expect send("ann", "bob you have 12").starts_with("Mats have no words")
    expect send("ann", "x".repeat(5000)) == "That line is too long.\n"
    expect send("ann", "help".pad_end(257)) == "That line is too long.\n"
    expect send("ann", "help".pad_end(256)).contains("COMMANDS")
    expect send("ann", "help").contains("COMMANDS")
    expect receive("bob") == ""
  })
}

// Reads a friend's iron off the latest morning in `text`.
fn iron_shown(text: Str, name: Str) -> Int? {
  rest = try text.lines().filter_map(line => line.strip_prefix("  {name} ")).last()
  (try rest.words().first()).to_int()
}

// Plays a sea that has just been started to its last day, and wins. Like friends who shout across
// the room, the players are told their own iron. Returns what each is sent on the last day.
fn win_by_cheating(names: [Text], days: Int) -> List<Text> {
  for _ in 1..days {
    for seat, name in names {
      iron = iron_shown(send(names[(seat + 1) % names.size], "look"), name) else panic("not shown")
      _ = send(name, "make {min(iron, 5)}")
    }
  }

  for name in names { _ = receive(name) }
  replies = names.map(name => send(name, "make 5"))
  List.filled_by(names.size, seat => replies[seat] + receive(names[seat]))
}

test "a party of any size wins a sea, and moves on to the next" with scenarios {
  with_server(() => {
    names = five_names[..each(2..=5)]
    gather("pool", names)
    expect send("ann", "start").contains("Sea 1: The Warm Shallows")
    for ending in win_by_cheating(names, 5) {
      expect ending.contains("SURPRISE!") and ending.count("\"To") == names.size
    }

    expect send("bob", "start").contains("Sea 2: The Rusty Lagoon")
  })
}

test "everyone is shown the same rock, which begins with the iron that was dealt" with scenarios {
  with_server(() => {
    gather("pool", five_names)
    dealt = iron_shown(send("ann", "start"), "bob") else panic("not shown")
    rocks = win_by_cheating(five_names, 5).map(text => Text(text.cut_text("Two billion").1 else ""))
    expect rocks.all(each_rock => each_rock == rocks[0])

    bottom = rocks[0].lines().first_where(line => line.starts_with("  day 1")) else panic("no rock")
    expect bottom.words().filter(word => word.contains(">"))[1] == "{dealt}>{dealt - 5}"
  })
}

test "a party that runs out of days tries the same sea again" with scenarios {
  with_server(() => {
    gather("pool", ["ann", "bob"])
    _ = send("ann", "start 2")
    for day in 1..=6 {
      _ = send("ann", "make 0")
      expect send("bob", "make 0").contains("The days have run out") == (day == 6)
    }

    expect send("bob", "start").contains("Sea 2: The Rusty Lagoon")
  })
}

test "a plan is secret until dusk, and then its hint rusts the friend's iron" with scenarios {
  with_server(() => {
    gather("pool", ["ann", "bob"])
    before = iron_shown(send("ann", "start"), "bob") else panic("not shown")
    expect iron_shown(receive("bob"), "bob") is none

    expect send("ann", "make 5") == "You will make 5 oxygen. Waiting for bob.\n"
    _ = send("ann", "make 4 send bob 3")
    expect receive("bob") == "ann has chosen.\n"
    expect send("bob", "make 1").contains("ann sends YOU 3 bubbles.")
    expect iron_shown(receive("ann"), "bob") == before - 4
  })
}

test "players who choose at once end the day once" with scenarios {
  with_server(() => {
    gather("pool", five_names)
    _ = send("ann", "start")
    replies = simulate(only: [], () => tasks.map(five_names, name => send(name, "make 1")))
    for seat, name in five_names {
      text = replies[seat] + receive(name)
      expect text.count("Dusk falls") == 1 and text.count("Day 2 of 5") == 1
      expect text.contains("has swallowed 1 since")
    }
  })
}

test "commands that don't fit the moment are refused" with scenarios {
  with_server(() => {
    expect send("ann", "start").ends_with("First join a party, as in: join tidepool ann\n")
    gather("pool", ["ann"])
    expect send("ann", "start") == "One mat is no party. Wait for a friend.\n"
    gather("pool", ["bob"])
    expect send("bob", each("make 1", "stop")) == "No sea has begun. Type start to begin one.\n"

    _ = send("bob", "start")
    expect send("bob", "start") == "You're already at sea.\n"
    expect send("bob", "make 3 send bob 1") == "A hint is for a friend, and not for yourself.\n"
    expect send("bob", "make 3 send cy 1") == "There's no cy here. Here: ann, bob.\n"
    expect send("spy", "join pool spy").contains("That party is out at sea.")
  })
}

test "a sea goes on when a player vanishes, and is called off when one stops it" with scenarios {
  with_server(() => {
    gather("pool", ["ann", "bob", "cy"])
    _ = send("ann", "start")
    _ = send("ann", "make 3 send cy 2")
    close("bob")
    wait(1s)
    expect receive("cy").ends_with(
      "bob has gone, so a wild mat stands in. Here: ann, bob (wild), cy.\n{stand_in_warning}"
    )
    expect send("cy", "dismiss bob") == "A wild mat can only be dismissed between seas.\n"

    ending = send("cy", "stop")
    expect ending.contains("cy wants to stop, so this sea is called off.")
    expect ending.contains("no rock.\n\nbob drifts away. Here: ann, cy.\n")

    expect send("cy", "start").contains("Day 1 of 5")
    expect send("cy", "make 1") == "You will make 1 oxygen. Waiting for ann.\n"
    expect send("ann", "stop").contains("ann wants to stop, so this sea is called off.")
  })
}

// Starts and stops this many seas in one write, and returns all that its sender hears of them.
fn flood(connection: Str, seas: Size) -> Text {
  write_bytes_until(
    connection,
    "start 5\nstop\n".repeat(seas),
    1m,
    reply => reply.bytes().utf8_lossy().count("wants to stop") == seas,
  )
    .bytes()
    .utf8_lossy()
}

test "a player who stops reading is dropped, and the rest hear everything and play on"
    with scenarios {
  with_server(() => {
    gather("pool", ["ann", "bob", "cy"])
    for _ in 0..20 {
      expect flood("ann", 20).count("wants to stop") == 20
      expect receive("cy").count("wants to stop") == 20
    }

    expect send("ann", "start").contains("Day 1 of 8")
    expect send("cy", "make 1").ends_with("Waiting for ann and bob.\n")
    wait(2m)
    for name in ["ann", "cy"] {
      expect receive(name).contains("bob has gone, so a wild mat stands in.")
    }

    expect send("cy", "look").ends_with("Waiting for ann.\n")
    _ = send("ann", "stop")
    _ = send("ann", "start 1")
    for ending in win_by_cheating(["ann", "cy"], 5) { expect ending.contains("SURPRISE!") }
  })
}

test "a player who falls far behind is told so, and loses their seat" with scenarios {
  with_server(() => {
    gather("pool", ["ann", "bob"])
    for _ in 0..20 { _ = flood("ann", 20) }

    reply = write_bytes("bob", "", 5s)
    expect reply.bytes().ends_with("the tide took you.\n") and reply.is_closed()
    expect receive("ann") == "bob drifts away. Here: ann.\n"
  })
}

test "half a line, or one that never ends, holds up nobody else" with scenarios {
  with_server(() => {
    gather("pool", ["ann", "bob"])
    _ = write_bytes("bob", each("make 5", "x".repeat(5000)), 1s)
    expect send("ann", "start").contains("Day 1 of 5")
    expect send("ann", "make 1") == "You will make 1 oxygen. Waiting for bob.\n"
    expect send("ann", "stop").contains("ann wants to stop")
  })
}

test "a player partway through a line that's too long still sees the sea begin" with scenarios {
  with_server(() => {
    gather("pool", ["ann", "bob"])
    _ = write_bytes("bob", "x".repeat(300), 1s)
    _ = send("ann", "start")
    expect receive("bob").contains("Day 1 of 5")
  })
}

test "wherever a line pauses, its player gets their news, and then one reply" with scenarios {
  with_server(() => {
    gather("pool", ["ann", "bob"])
    _ = send("ann", "start")
    _ = receive("bob")

    // The command comes last, since the end of a long line mustn't be run as a line of its own.
    size = each(6, 256, 257, 512, 513, 5000)
    line = "make 2".pad_start(size) + "\r\n"
    pause = each(1, size / 2, size, size + 1)
    expect write_bytes("bob", line[..pause], 1s).bytes().is_empty()

    _ = send("ann", "make 1")
    expect receive("bob") == "ann has chosen.\n"

    reply = write_bytes("bob", line[pause..], 1s).bytes().utf8_lossy()
    if size <= 256 {
      expect reply.starts_with("You will make 2 oxygen.\n")
    } else {
      expect reply == "That line is too long.\n"
    }

    expect send("bob", "look").starts_with("\n--- Day {if size <= 256 { 2 } else { 1 }} of 5")
  })
}

test "whoever vanishes as the last plan is chosen, the rest see one dusk" with scenarios {
  with_server(() => {
    gather("pool", ["ann", "bob", "cy", "di"])
    _ = send("ann", "start")
    for name in ["ann", "bob", "cy"] { _ = send(name, "make 2") }
    for name in ["ann", "di"] { _ = receive(name) }

    replies = simulate(only: [], () => tasks.map(["bob", "cy", "di"], name => {
      if name == "di" { return send(name, "make 2") }
      close(name)
      ""
    }))

    wait(1s)
    texts = [receive("ann"), replies[2] + receive("di")]
    for text in texts {
      expect text.count("stands in") == 2
      expect text.count("Dusk falls") == 1 and text.count("Day 2 of 5") == 1
    }

    ending = send("ann", "stop")
    expect receive("di") == ending
    expect ending.contains("Day 1: ann made 2; bob made 2; cy made 2; di made 2.\n")
    expect ending.contains("\nbob drifts away. cy drifts away. Here: ann, di.\n")
    expect send("di", "start").contains("Day 1 of 5")
  })
}

test "two parties with the same names each hear only their own game" with scenarios {
  with_server(() => {
    gather("pool", ["ann", "bob"])
    for name in ["ann", "bob"] { _ = send("other {name}", "join reef {name}") }
    _ = send("other ann", "start 2")
    _ = send("other bob", "make 3 send ann 2")
    seen = send("other bob", "look")
    _ = receive("other ann")

    expect receive("ann") == "" and receive("bob") == ""
    _ = send("ann", "start")
    for ending in win_by_cheating(["ann", "bob"], 5) { expect ending.contains("SURPRISE!") }
    for name in ["ann", "bob"] { _ = send(name, "quit") }
    expect receive("other ann") == "" and receive("other bob") == ""
    expect send("other bob", "look") == seen
  })
}

test "a party is forgotten once everyone has gone, even from the middle of a sea" with scenarios {
  with_server(() => {
    gather("pool", ["ann", "bob"])
    _ = send("ann", "start 4")
    for name in ["ann", "bob"] { close(name) }
    wait(1s)

    gather("pool", ["bob", "ann"])
    expect send("bob", "start").contains("Sea 1: The Warm Shallows")
  })
}

test "nothing typed by a friend or a stranger reaches a player but that a plan was chosen"
    with scenarios {
  with_server(() => {
    gather("pool", ["ann", "bob", "cy"])
    _ = send("ann", "start")
    _ = receive("bob")

    for line in [
      "make 1", "make 2 send bob 1", "make 9", "make 3 send di 1", "look", "help", "start",
      "custom", "story", "invite moss", "dismiss bob",
      "join pool bob", "", "bob has 12",
    ] {
      _ = send("ann", line)
      _ = send("spy", line)
    }

    expect send("spy", "quit").ends_with("You drift away.\n")
    expect receive("bob") == "ann has chosen.\n"
  })
}

test "a player may wait for hours at a party, but not at the door" with scenarios {
  with_server(() => {
    gather("pool", ["ann"])
    _ = receive("stranger")
    wait(590s)
    expect receive("stranger") == ""
    wait(20s)
    expect receive("stranger").contains("you fossilize")
    wait(3h)
    expect send("ann", "help").contains("COMMANDS")
  })
}

test "a shutdown says goodbye, and doesn't wait for an idle player" with scenarios {
  with_server(() => {
    gather("pool", ["ann"])
    since = checkpoint()
    send_sigterm()
    expect receive("ann").contains("The server is closing")
    expect since.exit_codes() == [0]
  })
}

test "a flood of commands doesn't drop a friend who is reading" with scenarios {
  with_server(() => {
    gather("pool", ["ann", "bob"])
    replies = tasks.map(["bob", "ann"], name => {
      if name == "ann" { return flood(name, 300) }
      write_bytes_until(name, "", 20s, _ => false).bytes().utf8_lossy()
    })

    for reply in replies { expect reply.count("wants to stop") == 300 }
  })
}

test "nor one whose link stalls for a second at a time" with scenarios {
  with_server(() => {
    gather("pool", ["ann", "bob"])
    replies = tasks.map(["bob", "ann"], name => {
      if name == "ann" { return flood(name, 300) }

      var heard = ""
      for _ in 0..40 {
        wait(1s)
        heard += receive(name)
      }

      heard
    })

    for reply in replies { expect reply.count("wants to stop") == 300 }
  })
}

// In one second, 200 connections each try to join as one mat, repeat some commands, and quit.
test "whatever a mat repeats, even by coming back, a friend hears under 20 KB of it a second"
    with scenarios {
  with_server(() => {
    gather("pool", ["a", "b", "c", "d"].map(letter => letter.repeat(10)))
    commands = each("", "start 5\n") + each("", "make 1\nlook\n") + each("", "stop\n")
    visit = "join pool chatterbox\n{commands.repeat(each(1, 20))}quit"
    (heard, _) = tasks.all(
      () => write_bytes_until("aaaaaaaaaa", "", 1s, _ => false).bytes().size,
      () => tasks.map_index(200, number => {
        wait(5ms * number)
        send("visitor {number}", visit)
      }),
    )

    expect 0 < heard < 20_000
  })
}

test "custom has the numbers for the sea being played, or else the next one" with scenarios {
  with_server(() => {
    expect send("ann", "custom").ends_with("First join a party, as in: join tidepool ann\n")
    gather("pool", ["ann", "bob"])
    expect send("ann", "custom").starts_with("THE CUSTOM, with the numbers for sea 1,")
    expect receive("bob") == ""

    _ = send("ann", "start 5")
    expect send("ann", "custom").starts_with("THE CUSTOM, with the numbers for sea 5,")
    _ = send("ann", "stop")
    _ = send("ann", "start 1")
    _ = win_by_cheating(["ann", "bob"], 5)
    expect send("ann", "custom").starts_with("THE CUSTOM, with the numbers for sea 2,")
  })
}

test "wild mats are seated at the end of the ring, under the usual rules" with scenarios {
  with_server(() => {
    expect send("ann", "invite moss").ends_with("First join a party, as in: join tidepool ann\n")
    gather("pool", ["ann"])
    expect send("ann", "invite moss").starts_with("moss drifts in. Here: ann, moss (wild).\n")
    expect send("ann", "invite moss") == "That party already has a mat named moss.\n"
    expect send("ann", "invite ann") == "That party already has a mat named ann.\n"
    expect send("ann", "invite you").ends_with("and can't be \"you\".\n")
    for name in ["fern", "reed", "kelp"] { _ = send("ann", "invite {name}") }
    expect send("ann", "invite sedge") == "That party already has 5 mats.\n"
    expect send("bob", "join pool bob").ends_with("That party already has 5 mats.\n")

    expect send("ann", "dismiss fern")
      == "fern drifts away. Here: ann, moss (wild), reed (wild), kelp (wild).\n"
    expect send("bob", "join pool bob")
      .starts_with("bob drifts in. Here: ann, moss (wild), reed (wild), kelp (wild), bob.\n")
    expect send("bob", "dismiss fern").starts_with("There's no fern here.")
    expect send("bob", "dismiss ann") == "Between seas, only a wild mat can be dismissed.\n"
  })
}

const wild_names: List<Text> = ["moss", "fern", "reed", "kelp"]

test "one person wins each sea with any number of wild mats, by doing what custom says"
    with scenarios {
  with_server(() => {
    gather("pool", ["ann"])
    for name in wild_names[..each(1..=4)] { _ = send("ann", "invite {name}") }
    for number, days in [5, 6, 7, 7, 8] {
      rules = send("ann", "custom")
      var seen = send("ann", "start")
      expect seen.contains("=== Sea {number + 1}:") and seen.contains("\n  ann         ?? (")
      expect iron_shown(seen, "moss (wild)") is not none
      expect send("ann", "invite sedge") == "Wild mats can only be invited between seas.\n"
      expect send("ann", "dismiss moss") == "A wild mat can only be dismissed between seas.\n"

      for day in 1..=days {
        reply = send("ann", newcomer.next_line(rules, seen))
        expect reply.contains("Dusk falls on day {day}.") and not reply.contains("has chosen")
        seen += reply
      }

      expect seen.contains("SURPRISE!")
      expect send("ann", "look").starts_with("Here: ann, moss (wild)")
    }
  })
}

// What a mat made on each day, as the rock's account has it under this label.
fn made_by(label: Str, text: Str) -> List<Int> {
  account = unwrapped(text.cut_text("it says:").1 else panic("no rock in: {text}"))
  account.split_text(" {label} made ").list()[1..].map(rest => rest[..1].to_int() else panic("?"))
}

test "a wild mat plays on when nobody hints, and makes 5 on the last day" with scenarios {
  with_server(() => {
    gather("pool", ["ann"])
    for line in ["invite moss", "start", "make 0", "make 0", "make 0", "make 0"] {
      _ = send("ann", line)
    }

    ending = send("ann", "make 0")
    made = made_by("moss (wild)", ending)
    expect made[2..] == [5, 1, 5] and made_by("moss", ending).is_empty()
    expect made_by("ann", ending) == [0, 0, 0, 0, 0]

    words = unwrapped(ending.cut_text("accounted for:").1 else "").words().list()
    totals = words.filter_map(word => word.to_int())
    expect totals[0] == made.sum() and totals[0] == totals[1] + totals[2] + totals[3]
  })
}

test "a party ends when its last person goes, even at sea" with scenarios {
  with_server(() => {
    old_line = join_for_key("pool", "ann")
    _ = send("ann", "invite moss")
    _ = send("ann", each("look", "start 3"))
    _ = send("ann", "quit")

    reply = send("ann again", old_line)
    expect reply.contains("ann drifts in. Here: ann.\n") and key_line_in(reply) != old_line
    expect send("ann again", "look").contains("Type start for sea 1,")
  })
}

test "a flood of invitations is under 20 KB of news a second" with scenarios {
  with_server(() => {
    gather("pool", ["ann", "bob"])
    (heard, _) = tasks.all(
      () => write_bytes_until("ann", "", 1s, _ => false).bytes().size,
      () => send("bob", "invite moss\ndismiss moss\n".repeat(1000)),
    )

    expect 0 < heard < 20_000
  })
}

test "wild mats stand in for friends who go, and leave after the rock" with scenarios {
  with_server(() => {
    gather("pool", ["ann", "bob", "cy"])
    _ = send("ann", "start")
    _ = send("bob", "make 4 send cy 2")
    close("bob")
    wait(1s)
    for name in ["ann", "cy"] {
      expect receive(name).contains("bob has gone, so a wild mat stands in.")
    }

    expect send("ann", "make 0") == "You will make 0 oxygen. Waiting for cy.\n"
    expect send("cy", "make 0").contains("bob sends YOU 2 bubbles.")
    expect iron_shown(receive("ann"), "bob (wild)") is not none

    _ = send("ann", "make 0")
    _ = send("cy", "quit")
    expect receive("ann").starts_with(
      "cy has gone, so a wild mat stands in. Here: ann, bob (wild), cy (wild).\n"
        + "{stand_in_warning}\nDusk falls on day 2."
    )

    for _ in 3..=4 { _ = send("ann", "make 0") }
    ending = send("ann", "make 0")
    expect ending.contains("Day 1: ann made 0; bob made 4 and sent cy 2; cy made 0.\n")
    expect made_by("bob (wild)", ending).size == 4 and made_by("cy (wild)", ending).size == 4
    expect send("ann", "look").starts_with("Here: ann.\n")
  })
}

test "a stand-in who ends the sea leaves, and an invited mat stays" with scenarios {
  with_server(() => {
    gather("pool", ["bob", "ann"])
    for line in ["invite moss", "start"] { _ = send("ann", line) }
    for _ in 1..=4 {
      for name in ["bob", "ann"] { _ = send(name, "make 0") }
    }

    _ = send("ann", "make 0")
    _ = send("bob", "quit")
    ending = receive("ann")
    expect made_by("bob (wild)", ending) == [5]
    expect ending.contains("\nbob drifts away. Here: ann, moss (wild).\n")
    expect send("ann", "start").contains("Day 1 of 5")
  })
}

test "each person is privately told a key of ten random letters" with scenarios {
  with_server(() => {
    var keys = Set<Text>(), letters = Set<u8>()
    gather("pool", ["ann"])
    for _ in 0..40 {
      key = Text(join_for_key("pool", "bob").strip_prefix("join pool bob ") else "")
      expect key.size == 10 and keys.add(key) and not receive("ann").contains(key)
      letters.extend(key.bytes)
      close("bob")
      wait(1s)
    }

    expect letters == Set.of("abcdefghijklmnopqrstuvwxyz".bytes)
  })
}

test "a key brings a person back to the sea so far, without their stand-in's plan" with scenarios {
  with_server(() => {
    (anns_line, bobs_line) = (join_for_key("pool", "ann"), join_for_key("pool", "bob"))
    _ = send("ann", "start")
    for name in ["ann", "bob"] { _ = send(name, "make 0") }
    close("bob")
    wait(1s)
    for _ in 2..=3 { _ = send("ann", "make 0") }

    _ = receive("bob")
    expect send("bob", "join pool bob") == out_at_sea
    for line in [anns_line.replace(" ann ", " bob "), bobs_line + "a"] {
      expect send("bob", line) == wrong_key + out_at_sea
    }

    recap = send("bob", bobs_line)
    expect receive("ann") == "bob is back. Here: ann, bob.\n"
    headings = recap.lines().filter(line => line.starts_with("---") or line.starts_with("Dusk"))
    expect headings.map(line => line.words().first_where(word => word[0].is_digit()) else "")
      == ["1", "1.", "2", "2.", "3", "3.", "4"]
    expect recap.count("\n  bob        ?? (") == 2 and recap.count("\n  bob (wild) ?? (") == 2
    expect recap.ends_with("with a hint: make 4 send ann 2\n")
    expect not (recap + send("bob", "look")).contains("You will make")

    expect send("bob", "make 1") == "You will make 1 oxygen. Waiting for ann.\n"
    expect receive("ann") == "bob has chosen.\n"
    expect send("ann", "make 0").starts_with("You will make 0 oxygen.\n\nDusk falls on day 4.")
    expect send("ann", "make 0") == "You will make 0 oxygen. Waiting for bob.\n"

    ending = send("bob", "make 2")
    expect made_by("bob", ending) == [0, 1, 2] and made_by("bob (wild)", ending).size == 2
    expect send("bob", "look").starts_with("Here: ann, bob.\n")
  })
}

const replaced = "Your key was used on another connection, so this one is closed.\n"

test "a key takes the seat from an old connection, at sea or in a full party" with scenarios {
  with_server(() => {
    gather("pool", ["ann"])
    line = join_for_key("pool", "bob")
    _ = send("ann", "start")
    _ = send("ann", "make 1")
    _ = receive("bob")

    expect send("second", line).ends_with("make 4 send ann 2\n")
    last_words = write_bytes("bob", "", 5s)
    expect last_words.bytes() == replaced.bytes and last_words.is_closed()
    close("bob")
    wait(1s)
    expect receive("ann") == "bob is back. Here: ann, bob.\n"
    expect send("second", "make 1").contains("Dusk falls on day 1.")

    _ = send("ann", "stop")
    gather("pool", ["cy", "di", "ed"])
    expect send("third", "join pool bob wrong").ends_with("That party already has 5 mats.\n")
    expect send("third", line).starts_with("bob is back. Here: ann, bob, cy, di, ed.\n")
    expect receive("second").ends_with(replaced)
  })
}

test "between seas, a wrong key joins as a newcomer, and no key fits an invited mat"
    with scenarios {
  with_server(() => {
    line = join_for_key("pool", "ann")
    _ = send("ann", "invite moss")
    name = each("ann", "moss")
    key = each("wrongwrong", "7")
    expect send("spy", "join pool {name} {key}").ends_with("already has a mat named {name}.\n")
    expect send("spy", line.replace(" ann ", " moss ")).ends_with("a mat named moss.\n")
    expect send("spy", line.replace(" ann ", " bob ")).starts_with("{wrong_key}bob drifts in.")
  })
}

test "what an old connection had already typed does nothing once its seat is taken" with scenarios {
  with_server(() => {
    gather("pool", ["ann"])
    line = join_for_key("pool", "bob")
    _ = receive("ann")

    // The old connection is waiting out the pace of its command when the key arrives.
    _ = tasks.all(
      () => send("bob", each("start", "invite moss") + "\nquit"),
      () => {
        wait(20ms)
        send("second", line)
      },
    )

    expect receive("ann") == "bob is back. Here: ann, bob.\n"
    expect send("second", "look").starts_with("Here: ann, bob.\n")
  })
}

test "an old connection that's slow to read can outlast its party" with scenarios {
  with_server(() => {
    line = join_for_key("pool", "bob")
    gather("pool", ["ann"])

    // This fills bob's link, and part of his outbox.
    _ = flood("ann", 160)
    _ = send("second", line)
    for name in ["ann", "second"] { _ = send(name, "quit") }
    expect send("third", "join pool bob").contains("bob drifts in. Here: bob.\n")

    unread = receive("bob")
    expect unread.size > 70_000 and unread.count("wants to stop") == 160
    expect unread.ends_with(replaced)
    close("bob")
    wait(1s)
    expect send("third", "look").starts_with("Here: bob.\n")
  })
}

test "many connections with one key take turns, at the pace of any other join" with scenarios {
  with_server(() => {
    gather("pool", ["ann"])
    line = join_for_key("pool", "bob")
    _ = send("ann", each("look", "start"))
    began = Clock.monotonic()
    (heard, _) = tasks.all(
      () => write_bytes_until("ann", "", 1s, _ => false).bytes().utf8_lossy(),
      () => tasks.map_index(60, number => send("bob {number}", line)),
    )

    expect 10 < heard.count("bob is back.") <= 1 + (Clock.monotonic() - began).ms() / 50

    // Each gets its turn, and one is left with the seat.
    wait(5s)
    news = heard + receive("ann")
    expect news == "bob is back. Here: ann, bob.\n".repeat(60)
    replies = tasks.map_index(60, number => send("bob {number}", "custom"))
    expect replies.count(reply => reply.contains("THE CUSTOM")) == 1
  })
}

fn wait_until(moment: MonotonicTime) { wait(moment - Clock.monotonic()) }

test "a friend who hasn't chosen in two minutes can be dismissed, and can come back"
    with scenarios {
  with_server(() => {
    gather("pool", ["ann"])
    line = join_for_key("pool", "bob")
    wait(10m)

    // Each morning has its own two minutes.
    var began = Clock.monotonic()
    _ = send("ann", "start")
    today = each(1, 2)
    if today == 2 {
      wait(10m)
      _ = send("ann", "make 0")
      began = Clock.monotonic()
      _ = send("bob", "make 0")
    }

    _ = send("ann", "make 0")
    _ = receive("bob")
    wait_until(began + 119s)
    expect send("ann", "dismiss bob").starts_with("It's too early. bob has ")
    expect receive("bob") == ""

    wait_until(began + 121s)
    expect send("bob", "dismiss ann") == "ann has already chosen.\n"
    expect send("bob", "dismiss bob") == "You can't dismiss yourself. Type quit to leave.\n"
    expect send("ann", "dismiss bob").starts_with(
      "ann has dismissed bob, so a wild mat stands in. Here: ann, bob (wild).\n"
        + "{stand_in_warning}\nDusk falls on day {today}."
    )

    last_words = write_bytes("bob", "", 5s)
    text = last_words.bytes().utf8_lossy()
    expect text.starts_with("ann has dismissed you") and key_line_in(text) == line
    expect last_words.is_closed()
    close("bob")
    wait(1s)
    expect receive("ann") == ""

    expect receive("bob").starts_with("THE FIRST BREATH PARTY\n")
    expect send("bob", line).starts_with("bob is back. Here: ann, bob.\n")
    expect send("ann", "dismiss bob").contains("It's too early. bob has ")
    wait(2m)
    expect send("ann", "dismiss bob").starts_with("ann has dismissed bob, so a wild mat stands in.")
  })
}

test "a friend who is dismissed on the last day is told so, though their seat goes" with scenarios {
  with_server(() => {
    gather("pool", ["ann", "bob"])
    _ = send("ann", "start")
    for _ in 1..=4 {
      for name in ["ann", "bob"] { _ = send(name, "make 0") }
    }

    _ = send("ann", "make 0")
    _ = receive("bob")
    wait(2m)
    expect send("ann", "dismiss bob").contains("\nbob drifts away. Here: ann.\n")

    text = receive("bob")
    expect text.starts_with("ann has dismissed you")
    expect send("second", key_line_in(text)).contains("bob drifts in. Here: ann, bob.\n")
    close("bob")
    wait(1s)
    expect send("second", "look").starts_with("Here: ann, bob.\n")
  })
}

test "of two idle friends who dismiss each other at once, one stays" with scenarios {
  with_server(() => {
    gather("pool", ["ann", "bob"])
    _ = send("ann", "start")
    wait(2m)
    replies = simulate(
      only: [],
      () => tasks.map([("ann", "bob"), ("bob", "ann")], ((host, name)) => {
        send(host, "dismiss {name}") + receive(host)
      }),
    )

    expect replies.count(reply => reply.contains("has dismissed you")) == 1
    stayer = if replies[0].contains("has dismissed you") { "bob" } else { "ann" }
    expect send(stayer, "make 0").contains("Dusk falls on day 1.")
  })
}

test "a dismissal, a choice and a return at once end the day once" with scenarios {
  with_server(() => {
    gather("pool", ["ann"])
    line = join_for_key("pool", "bob")
    for typed in ["start", "make 0"] { _ = send("ann", typed) }
    wait(2m)
    moves: List<(Text, Text)> = [("ann", "dismiss bob"), ("bob", "make 1"), ("second", line)]
    replies = simulate(only: [], () => tasks.map(moves, ((connection, typed)) => {
      // A dismissal takes this long.
      if connection != "ann" { wait(50ms) }
      send(connection, typed)
    }))

    // If his return came first, the day may still be waiting for him.
    var heard = replies[0] + receive("ann")
    if not heard.contains("Dusk falls") {
      _ = send("second", "make 1")
      heard += receive("ann")
    }

    expect heard.count("Dusk falls") == 1 and heard.count("bob is back.") == 1
    is_gone = (heard.cut_text("bob is back.").1 else "").contains("has dismissed bob")
    expect send("ann", "stop").contains("bob drifts away.") == is_gone
  })
}

test "help has the commands for wild mats and keys" with scenarios {
  with_server(() => {
    help = send("ann", "help")
    for usage in ["invite moss", "dismiss moss", "dismiss bob", "custom", "join PARTY NAME KEY"] {
      expect help.contains("\n  {usage}  ")
    }
  })
}

test "a flood of seas with the widest mornings is under 20 KB of news a second" with scenarios {
  with_server(() => {
    gather("pool", ["aaaaaaaaaa", "chatterbox"])
    for letter in ["b", "c", "d"] { _ = send("chatterbox", "invite {letter.repeat(10)}") }
    _ = receive("aaaaaaaaaa")

    began = Clock.monotonic()
    (heard, _) = tasks.all(
      () => write_bytes_until("aaaaaaaaaa", "", 5s, _ => false).bytes().size,
      () => write_bytes_until("chatterbox", "start 5\nmake 1\nstop\n".repeat(200), 5s, _ => false),
    )

    expect 0 < heard < 20 * (Clock.monotonic() - began).ms()
  })
}

const no_story = "There is no story yet.\n"

test "story is in the help, needs a party, and has nothing to tell before a dusk" with scenarios {
  with_server(() => {
    expect send("ann", "help").contains("\n  story  ")
    expect send("ann", "story") == "First join a party, as in: join tidepool ann\n"
    gather("pool", ["ann"])
    expect send("ann", "story") == no_story
    for line in ["invite moss", "start"] { _ = send("ann", line) }
    expect send("ann", "story") == no_story
  })
}

test "the story leaves out today, and asking for it tells nobody and changes no plan"
    with scenarios {
  with_server(() => {
    gather("pool", ["ann", "bob"])
    for line in ["start", "make 3 send bob 1"] { _ = send("ann", line) }
    for line in ["make 5 send ann 3", "make 4"] { _ = send("bob", line) }
    _ = receive("ann")

    story = """
      The story of The Warm Shallows:
        Day 1: ann made 3 and sent bob 1; bob made 5 and sent ann 3.

      """
    expect send("ann", "story") == story and receive("bob") == ""
    expect send("bob", "story") == story and receive("ann") == ""
    expect send("bob", "look").ends_with("You will make 4 oxygen. Waiting for ann.\n")
    expect send("ann", "make 0").contains("Dusk falls on day 2.")
  })
}

test "a story that's asked for as dusk falls has just the days whose dusk came before it"
    with scenarios {
  with_server(() => {
    gather("pool", five_names)
    _ = send("ann", "start")
    replies = simulate(only: [], () => tasks.map(five_names, name => send(name, "make 1\nstory")))
    for seat, name in five_names {
      (before, after) = (replies[seat] + receive(name)).cut_text("Dusk falls on day 1.")
      expect before.contains(no_story)
        != (after else panic("no dusk")).contains("  Day 1: ann made 1;")
      expect not before.contains("Day 1: ") and not (after else "").contains(no_story)
    }
  })
}

test "a party's story is its own, and is forgotten with it" with scenarios {
  with_server(() => {
    gather("pool", ["ann"])
    for line in ["invite moss", "start", "make 1", "stop"] { _ = send("ann", line) }
    expect send("ann", "story").starts_with("The story of The Warm Shallows:\n  Day 1: ann made 1;")
    gather("reef", ["zed"])
    expect send("zed", "story") == no_story

    _ = send("ann", "quit")
    gather("pool", ["bob"])
    expect send("bob", "story") == no_story
  })
}

const not_a_name = "That's a key, not a name. Type: join PARTY NAME KEY\n"

fn key_in(line: Str) -> Text { line.words().last() else panic("no key in: {line}") }

test "a key that's typed as a name is refused, and nobody else is told" with scenarios {
  with_server(() => {
    gather("tidepool", ["ann"])
    key = key_in(join_for_key("tidepool", "bob"))
    slips = ["join tidepool {key}", "join tidepool {key.upper_ascii()}", "join tidepool {key} bob"]
    for connection in ["ann", "second"] { _ = receive(connection) }
    for slip in slips { expect send("second", slip) == not_a_name }
    expect send("bob", "invite {key}") == not_a_name
    expect receive("ann") == ""

    _ = send("ann", "start")
    close("bob")
    wait(1s)
    _ = receive("ann")
    for slip in slips { expect send("second", slip) == not_a_name }
    expect receive("ann") == ""
    expect send("second", "join tidepool bob {key}").starts_with("bob is back. Here: ann, bob.\n")
  })
}

test "that refusal comes before any other, for any seat's key" with scenarios {
  with_server(() => {
    keys = five_names.map(name => key_in(join_for_key("pool", name)))
    _ = send("ann", each("look", "start"))
    _ = receive("second")
    for key in keys {
      expect send("ann", "invite {key}") == not_a_name
      expect send("ann", "join pool {key}") == not_a_name
      expect send("second", "join pool {key}") == not_a_name
    }
  })
}

// Each command that takes words, with every run of up to three of these that has the key in it.
fn lines_with(key: Str) -> List<Text> {
  words: List<Text> = ["pool", "bob", key]
  var runs = copy words
  for _ in 2..=3 {
    runs = words + runs.flat_map(run => words.map(word => "{run} {word}"))
  }

  runs.retain(run => run.contains(key))
  ["join", "invite", "dismiss", "start", "make"].flat_map(verb => runs.map(run => "{verb} {run}"))
    + ["{key}", "make 3 send {key} 1"]
}

test "wherever a key is put in a line, on any connection, no friend is shown it" with scenarios {
  with_server(() => {
    gather("pool", ["ann"])
    key = key_in(join_for_key("pool", "bob"))
    _ = send("ann", each("look", "start"))
    is_from_seat = each(true, false)
    for number, line in lines_with(key) {
      _ = send(if is_from_seat { "bob" } else { "bob {number}" }, line)
      expect not send("ann", "look").contains(key)
    }
  })
}

const wrong_key = "That key doesn't fit. It may be mistyped, or its seat may have gone.\n"
const out_at_sea = "That party is out at sea. Try again when they've finished it.\n"

// Drops the named connection, opens it again, and reads the welcome.
fn reconnect(connection: Str) {
  close(connection)
  wait(1s)
  _ = receive(connection)
}

test "a person whose key died between seas is told so, then and at sea" with scenarios {
  with_server(() => {
    gather("pool", ["ann"])
    old_line = join_for_key("pool", "bob")
    _ = receive("ann")
    reconnect("bob")
    greeting = send("bob", old_line)
    new_line = key_line_in(greeting)
    expect greeting.starts_with("{wrong_key}bob drifts in. Here: ann, bob.\nTo get your seat back")
    expect new_line != old_line
    expect receive("ann") == "bob drifts away. Here: ann.\nbob drifts in. Here: ann, bob.\n"

    _ = send("ann", "start")
    reconnect("bob")
    expect send("bob", old_line) == wrong_key + out_at_sea
    expect send("bob", "join pool bob") == out_at_sea
    expect send("bob", new_line).starts_with("bob is back. Here: ann, bob.\n")
  })
}

test "a person who dropped from a sea with only a wild mat is told of their key" with scenarios {
  with_server(() => {
    old_line = join_for_key("pool", "ann")
    for line in ["invite moss", "start"] { _ = send("ann", line) }
    reconnect("ann")
    greeting = send("ann", old_line)
    expect greeting.starts_with("{wrong_key}ann drifts in. Here: ann.\n")
    expect key_line_in(greeting) != old_line
  })
}

test "a join is told that its key doesn't fit exactly when it doesn't, and nobody else is"
    with scenarios {
  with_server(() => {
    dead_key = key_in(join_for_key("pool", "cy"))
    anns_key = key_in(join_for_key("pool", "ann"))
    bobs_key = key_in(join_for_key("pool", "bob"))
    _ = send("cy", "quit")
    _ = send("ann", "invite moss")
    for line in each("look", "start", "invite fern\ninvite reed").lines() { _ = send("ann", line) }
    _ = send("typist", each("", "join cove zed"))

    party = each("pool", "reef")
    name = each("bob", "moss", "cy")
    key = [bobs_key, anns_key, dead_key, "{bobs_key}a", ""][each(0..5)]
    is_wrong = key != "" and not (party == "pool" and name == "bob" and key == bobs_key)
    reply = send("typist", "join {party} {name} {key}")
    expect reply.starts_with(wrong_key) == is_wrong

    rest = reply.trim_prefix(wrong_key)
    expect rest != "" and not (rest + receive("ann") + receive("bob")).contains("doesn't fit")
  })
}

test "a later sea's opening says to ask for its own numbers" with scenarios {
  with_server(() => {
    gather("pool", ["ann"])
    _ = send("ann", "invite moss")
    expect send("ann", "start 3").starts_with("""

      === Sea 3: The Whispering Strait ===
      Each bay holds 10 to 27 iron. You have 7 days to bubble over together.
      This sea has a gentle current, which carries up to 1 bubble of each hint
      on to the next bay. One bubble always stays where it was sent.
      If you play by the custom, type custom for this sea's numbers.

      --- Day 1 of 7 ---
      """)
  })
}

const stand_in_warning = "A stand-in reads all hints by the custom, whatever you had agreed.\n"

test "help warns how a stand-in reads hints, and so does a dismissal" with scenarios {
  with_server(() => {
    expect send("ann", "help").contains(stand_in_warning)
    gather("pool", ["ann", "bob"])
    _ = send("ann", "start")
    wait(2m)
    _ = send("ann", "dismiss bob")
    expect receive("bob").contains("and a wild mat stands in.\n{stand_in_warning}To get your seat")
  })
}
