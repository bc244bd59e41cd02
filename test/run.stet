// Has many full parties play the longest sea at once, on the built server and real sockets. Tests
// of behavior and races go in src/scenes/.
import exec
import net
import settings
import tasks

const parties = 30
const days = 8
const names: List<Text> = ["annabellaa", "bartholome", "cyanothece", "dorotheaaa", "edmundsson"]

fn main() {
  program = Env.get("PROGRAM") else panic("PROGRAM isn't set")
  port = settings.port("PORT") else panic("PORT isn't set")
  command = exec.any_program(program, ["--listen", "127.0.0.1:{port}"])
  :started(server) = exec.start(command, exec.Start { output: :pipe, error: :inherit })
    else panic("the server didn't start")
  if Exec.stream(server, :output)?.next() is none { panic("the server didn't start") }

  _ = tasks.map_index(parties, number => play(port, "party-{number}"))
  _ = tasks.map_index(parties, number => come_back(port, "wild-{number}"))

  if exec.stop(server, :term, 10s) is not :exited(0) { panic("the server didn't stop cleanly") }
}

// The players tell each other their iron, so they always win on the last day.
fn play(port: net.Port, party: Str) {
  var clients = List<net.Conn>()
  for name in names {
    client = net.connect("127.0.0.1", port)
    client.add("join {party} {name}\n".bytes)
    _ = read_until(client, "When everyone is here")
    clients.push(client)
  }

  clients[0].add("start 5\n".bytes)
  for day in 1..=days {
    mornings = clients.map(client => read_until(client, "Make 0 to 5"))
    for seat, name in names {
      if iron_shown(mornings[seat], name) is not none { panic("{name} was shown their own iron") }
      iron = iron_shown(mornings[(seat + 1) % names.size], name) else panic("no iron for {name}")
      clients[seat].add("make {if day == days { 5 } else { min(iron, 5) }}\n".bytes)
    }
  }

  for client in clients {
    ending = read_until(client, "Type start for sea 1")
    if not ending.contains("SURPRISE!") or not ending.contains("Every bubble is accounted for") {
      panic("{party} had no festival, or no rock: {ending}")
    }

    // The answer to `look` marks the end of the story.
    client.add("story\nlook\n".bytes)
    story = read_until(client, "Here: ").cut_text("The story of The Moon-Hauled Ocean:\n").1 else ""
    told = story.cut_text("Here: ").0
    if told.count("  Day ") != days or not ending.contains("it says:\n{told}\nEvery bubble") {
      panic("{party} had a story that isn't its rock's: {told}")
    }
  }
}

// A person quits on the first day, and comes back on the last to the longest recap there is.
fn come_back(port: net.Port, party: Str) {
  host = net.connect("127.0.0.1", port)
  host.add("join {party} {names[0]}\n".bytes)
  for name in names[2..] { host.add("invite {name}\n".bytes) }
  _ = read_until(host, "{names[4]} drifts in.")

  first = net.connect("127.0.0.1", port)
  first.add("join {party} {names[1]}\n".bytes)
  greeting = read_until(first, "When everyone is here")
  key_line = greeting.lines().first_where(line => line.starts_with("join ")) else panic("no key")
  first.add("start 5\nquit\n".bytes)
  _ = read_until(host, "a wild mat stands in")

  host.add("make 3 send {names[1]} 3\n".repeat(days - 1).bytes)
  _ = read_until(host, "--- Day {days} of")

  second = net.connect("127.0.0.1", port)
  second.add("{key_line}\nstory\n".bytes)  // The story marks the end of the recap.
  recap = read_until(second, "The story of")
  if recap.count("?? (") != days or recap.count("Dusk falls") != days - 1 {
    panic("{party} had the wrong recap: {recap}")
  }

  host.add("make 5\n".bytes)
  _ = read_until(host, "Waiting for {names[1]}.")
  second.add("make 5\n".bytes)
  if read_rock(host) != read_rock(second) { panic("{party} had two rocks") }
}

fn read_rock(client: net.Conn) -> Text {
  ending = read_until(client, "Type start for")
  (ending.cut_text("splits a rock").1 else panic("no rock in: {ending}")).cut_text("Type start").0
}

fn iron_shown(morning: Str, name: Str) -> Int? {
  row = morning.lines().last_where(line => line.starts_with("  {name} ")) else panic("no {name}")
  (try row.words().get(1)).to_int()
}

fn read_until(client: net.Conn, marker: Str) -> Text {
  var text = ""
  while not text.contains(marker) {
    text.add((client.next() else panic("never saw {marker} in: {text}")).utf8_lossy())
  }

  text
}
