// A short check of the built server on real sockets. Tests of behavior and races go in
// src/main.tests.
import exec
import net
import settings

fn main() {
  program = Env.get("PROGRAM") else panic("PROGRAM isn't set")
  port = settings.port("PORT") else panic("PORT isn't set")
  command = exec.any_program(program, ["--listen", "127.0.0.1:{port}"])
  :started(server) = exec.start(command, exec.Start { output: :pipe, error: :inherit })
    else panic("the server didn't start")
  if Exec.stream(server, :output)?.next() is none { panic("the server didn't start") }

  client = net.connect("127.0.0.1", port)
  client.add("join pool ann\n".bytes)
  _ = read_until(client, "ann drifts in.")

  if exec.stop(server, :term, 10s) is not :exited(0) { panic("the server didn't stop cleanly") }
}

fn read_until(client: net.Conn, marker: Str) -> Text {
  var text = ""
  while not text.contains(marker) {
    text.add((client.next() else panic("never saw {marker} in: {text}")).utf8_lossy())
  }

  text
}
