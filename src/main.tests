// What the tests in scenes/ share. They run the real main on a simulated network and clock, so a
// wait takes no time and a race can be repeated.
import server/scenarios { write_bytes, write_bytes_until }
import ./helpers { unwrapped }

pub const five_names: List<Text> = ["ann", "bob", "cy", "di", "ed"]

// What players should read. It's written out here, so that a slip in the server's copy is caught.
pub const not_a_name = "That's a key, not a name. Type: join PARTY NAME KEY\n"
pub const wrong_key = "That key doesn't fit. It may be mistyped, or its seat may have gone.\n"
pub const out_at_sea = "That party is out at sea. Try again when they've finished it.\n"
pub const stand_in_warning = "A stand-in reads all hints by the custom, whatever you had agreed.\n"

pub fn with_server(scenario: fn()) {
  scenarios.run(main, settings: ["--listen", "127.0.0.1:8090"], scenario)
}

// Sends a line on the named connection, which stays open, and returns what arrives within a second.
pub fn send(connection: Str, line: Str) -> Text {
  write_bytes(connection, "{line}\n", 1s).bytes().utf8_lossy()
}

pub fn receive(connection: Str) -> Text { write_bytes(connection, "", 1s).bytes().utf8_lossy() }

// Each player joins on a connection of the same name, and reads all that they've been sent.
pub fn gather(party_name: Str, names: [Text]) {
  for name in names {
    expect send(name, "join {party_name} {name}").contains("{name} drifts in.")
  }

  for name in names { _ = receive(name) }
}

pub fn key_line_in(text: Str) -> Text {
  text.lines().first_where(line => line.starts_with("join ")) else panic("no key in: {text}")
}

pub fn key_in(line: Str) -> Text { line.words().last() else panic("no key in: {line}") }

// Joins on a connection of the same name, and returns the line that gets the seat back.
pub fn join_for_key(party_name: Str, name: Str) -> Text {
  key_line_in(send(name, "join {party_name} {name}"))
}

// Starts and stops this many seas in one write, and returns all that its sender hears of them.
pub fn flood(connection: Str, seas: Size) -> Text {
  write_bytes_until(
    connection,
    "start 5\nstop\n".repeat(seas),
    1m,
    reply => reply.bytes().utf8_lossy().count("wants to stop") == seas,
  )
    .bytes()
    .utf8_lossy()
}

// Reads a friend's iron off the latest morning in `text`.
pub fn iron_shown(text: Str, name: Str) -> Int? {
  rest = try text.lines().filter_map(line => line.strip_prefix("  {name} ")).last()
  (try rest.words().first()).to_int()
}

// Plays a sea that has just been started to its last day, and wins. Like friends who shout across
// the room, the players are told their own iron. Returns what each is sent on the last day.
pub fn win_by_cheating(names: [Text], days: Int) -> List<Text> {
  for _ in 1..days {
    for seat, name in names {
      iron = iron_shown(send(names[(seat + 1) % names.size], "look"), name) else panic("not shown")
      _ = send(name, "make {min(iron, 5)}")
    }
  }

  for name in names { _ = receive(name) }
  replies = names.map(name => send(name, "make 5"))
  List.filled_by(names.size, seat => replies[seat] + receive(names[seat]))
}

// What a mat made on each day, as the rock's account has it under this label.
pub fn made_by(label: Str, text: Str) -> List<Int> {
  account = unwrapped(text.cut_text("it says:").1 else panic("no rock in: {text}"))
  account.split_text(" {label} made ").list()[1..].map(rest => rest[..1].to_int() else panic("?"))
}
