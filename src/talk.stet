// Handles one connection: it reads each line, runs it as a command, and sends the player's news.
import net
import tasks
import server/listener
import ./command { Command, Misread, Name, PartyName }
import ./party { Refusal, stand_in_warning }
import ./state { Membership }

const max_line_size = 256
const pace = 50ms  // No player notices this, and it keeps one seat's news under 20 KB a second.

pub const options: listener.Options = listener.Options {
  idle_timeout: 10m,  // Long enough to read the rules before joining.
  shutdown_timeout: 4s,
  files_per_connection: 0,
  memory_per_connection: 96 << 10,  // Most of this is for a full outbox.
  limits: tasks.Limits { cpu: :per_slice(10s), memory: 4 << 20 },
}

const welcome = """
  THE FIRST BREATH PARTY
  It is 2.4 billion years ago. You are a mat of cyanobacteria, and you and your
  friends are planning a surprise party for a planet.

  Agree on a name for the party, and type: join PARTY YOURNAME
  Type help for the rules.

  """

const help = """
  HOW TO PLAY
    Each mat has a bay of dissolved iron. One bubble of oxygen rusts one iron,
    and a bay fizzes when it gets more oxygen than it has iron left.
    You all win if every bay fizzes on the same day, before the days run out.
    You can see everyone's iron except your own.

    Each morning you secretly make 0 to 5 oxygen. You may send 1, 2 or 3 bubbles
    of it to one friend. That's your only way to speak, and it rusts their iron.
    The rest lands in your own bay. At dusk it all happens at once.

    Fizz without the others and the volcano gulps your oxygen down, and belches
    fresh iron into your bay. In later seas, a current carries part of each hint
    on to the next bay.

    If a friend goes or is dismissed at sea, a wild mat stands in.
    {stand_in_warning}

    A tip: more bubbles might mean more iron, and the last day suits a party.

  COMMANDS
    join PARTY YOURNAME  meet your friends, who type the same PARTY
    join PARTY NAME KEY  get your seat back, with the key that you were told
    start, or start 2    begin the next sea, or the one with that number
    make 4               make 4 oxygen today (you may change it until dusk)
    make 4 send bob 2    the same, but 2 of those bubbles go to bob
    look                 see the bays again, or the seas that you could play
    story                read each day so far of this sea, or of the latest one
    invite moss          between seas, seat a wild mat, which the server plays
    dismiss moss         between seas, send a wild mat away
    dismiss bob          have a wild mat stand in, if bob hasn't chosen after
                         two minutes
    custom               learn how wild mats play, which wins if everyone does it
    stop                 call off this sea, for everyone
    quit                 drift away

  """

const farewell = "You drift away."
const too_long = "That line is too long."

pub fn handle_connection(edit connection: listener.Connection) {
  connection.send(welcome)
  membership = wait_to_join(edit connection) else return connection.send("{farewell}\n")
  keep_pace()

  // A player may wait a long time for friends. TCP keepalive drops one who has gone.
  connection.idle_timeout = forever
  attend(edit connection, membership)
}

// Returns none if the player quits first.
fn wait_to_join(edit connection: listener.Connection) -> Membership? {
  loop {
    connection.mark_idle()
    line = connection.read_line(max_line_size) catch :too_long {
      connection.skip_line()
      connection.send("{too_long}\n")
      continue
    }

    match understand(edit connection, line) else continue {
      :blank => {}
      :help => connection.send(help)
      :quit => return none
      :invite(_) | :dismiss(_) | :act(_) =>
        connection.send("First join a party, as in: join tidepool ann\n")
      :join(party_name, name, key) => {
        return take_seat(party_name, name, key) catch Refusal(refusal) {
          connection.send("{refusal.reason}\n")
          continue
        }
      }
    }
  }
}

// A key can take a seat from a connection that's still keeping pace, so here it's the newcomer who
// waits. Returns none if that wait is interrupted.
fn take_seat(party_name: PartyName, name: Name, key: Text?) -> Membership? fails Refusal {
  loop {
    if state.join(party_name, name, key, pace) is some(membership) { return membership }
    if tasks.sleep(pace) is not :woke { return none }
  }
}

fn attend(edit connection: listener.Connection, membership: Membership) {
  var is_in_long_line = false
  loop {
    outbox = membership.take_outbox()
    connection.send(outbox.text)
    if outbox.is_last { return }

    connection.mark_idle()
    arrived = connection.read_line_or(
      max_line_size,
      membership.news(),
      () => membership.has_news(),
    ) catch :too_long {
      // It's dropped a piece at a time, since no news would be sent during `skip_line`.
      connection.skip(max_line_size)
      is_in_long_line = true
      continue
    }

    line = arrived else continue
    if is_in_long_line {
      is_in_long_line = false
      connection.send("{too_long}\n")
      continue
    }

    typed = understand(edit connection, line) else continue
    if typed is :act(:start(_)) | :invite(_) | :dismiss(_) {
      connection.flush()
      keep_pace()
    }

    {
      match typed {
        :blank => {}
        :help => connection.send(help)
        :quit => return connection.send("{farewell}\n")
        :join(party_name, name, key) => state.refuse_join(party_name, name, key)
        :invite(name) => membership.invite(name)
        :dismiss(name) => membership.dismiss(name)
        :act(action) => membership.act(action)
      }
    } catch Refusal(refusal) {
      connection.send("{refusal.reason}\n")
    }
  }
}

// A sea makes only so much news, but a mat can join, start a sea, or invite and dismiss as often as
// it likes. Each of those waits here, or a flood of them would overflow its friends' outboxes. The
// mat holds its seat as it waits, so more connections make it no faster.
fn keep_pace() { _ = tasks.sleep(pace) }

// People mistype, so a bad line gets advice, and doesn't close the connection.
fn understand(edit connection: listener.Connection, line: [u8]) -> Command? {
  command.parse(line) catch Misread(misread) {
    connection.send("{misread.advice}\n")
    return none
  }
}

// The listener calls this whenever a connection ends, unless handle_connection returned normally.
pub fn send_goodbye(socket: net.Conn, reason: listener.EndReason) {
  match reason {
    :full => _ = Net.write(socket, "The ocean is full. Try again later.\n")
    :idle => _ = Net.write(socket, "You have been still so long that you fossilize.\n")
    :draining => _ = Net.write(socket, "The server is closing, and an ice age begins.\n")
    :too_long | :stopped(_) | :closed | :aborted => {}
  }
}
