// The first game in README.md.
import server/scenarios
import ../main { key_line_in, receive, send, with_server }

const readme: [u8] = embed "../../README.md"

// Types the lines that `shown` marks, and returns the game as it would be shown, with the same key.
fn replay(connection: Str, shown: Str) -> Text {
  _ = receive(connection)
  var played = ""
  for typed in shown.lines().filter_map(line => line.strip_prefix("> ")) {
    played += "> {typed}\n{send(connection, typed)}"
  }

  _ = send(connection, "quit")
  played.replace(key_line_in(played), key_line_in(shown))
}

test "the first game in README.md runs as shown, given a deal like its own" with scenarios {
  page = readme.utf8_lossy()
  shown = page.split_text("```\n").get(1) else panic("no first game")
  with_server(() => {
    // One deal in 27 has the same numbers.
    var played = ""
    for attempt in 0..1000 {
      played = replay("ann {attempt}", shown)
      if played == shown { break }
    }

    expect played == shown
  })
}
