// One party: who is at it, and what each of them has yet to be told.
import ./command { Name }
import ./day { max_mats }

const max_outbox_size = 64 << 10  // A player who falls further behind than this is disconnected.

// What a player has yet to be sent. If `is_last` is set, their connection ends after that.
pub data Outbox { text: Text = "", is_last: Bool = false }

type Guest { name: Name, outbox: Outbox = Outbox {} }

pub type Party { guests: List<Guest> = [] }
  claim @guests.size <= max_mats

// Why a command did nothing, in words for the player who typed it.
pub data Refusal { reason: Text }

pub fn Party.new() -> Party { Party {} }

pub fn Party.is_empty(self) -> Bool { @guests.is_empty() }

pub fn Party.join(edit self, name: Name) fails Refusal {
  if @guests.size >= max_mats {
    fail Refusal { reason: "That party already has {max_mats} mats." }
  }

  if @find(name) is not none {
    fail Refusal { reason: "That party already has a mat named {name}." }
  }

  @guests.push(Guest { name })
  @tell_everyone("{name} drifts in. {@roll_call()}\n")
}

pub fn Party.leave(edit self, name: Name) {
  _ = @guests.remove(@seat_of(name))
  @tell_everyone("{name} drifts away. {@roll_call()}\n")
}

pub fn Party.has_news_for(self, name: Name) -> Bool { @guests[@seat_of(name)].outbox.text != "" }

pub fn Party.take_outbox(edit self, name: Name) -> Outbox {
  seat = @seat_of(name)
  replace(edit @guests[seat].outbox, Outbox {})
}

fn Party.names(self) -> List<Name> { @guests.map(guest => guest.name) }

fn Party.roll_call(self) -> Text { "Here: {@names().join(", ")}." }

fn Party.find(self, name: Name) -> Int? { @guests.find_where(guest => guest.name == name) }

fn Party.seat_of(self, name: Name) -> Int {
  @find(name) else panic("a player stays in the party until their connection leaves it")
}

fn Party.tell_everyone(edit self, text: Str) {
  for edit guest in @guests { guest.outbox.add(text) }
}

fn Outbox.add(edit self, text: Str) {
  if @is_last { return }
  @is_last = @text.size + text.size > max_outbox_size
  @text.add(if @is_last { "You fell too far behind, and the tide took you.\n" } else { text })
}
