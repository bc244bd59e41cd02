// What each player has yet to be sent. A party only queues text, so a slow reader holds up nobody.
part of party

const max_outbox_size = 64 << 10  // A player who falls further behind than this is disconnected.

// What a player has yet to be sent. If `is_last` is set, their connection ends after that.
pub data Outbox { text: Text = "", is_last: Bool = false }

// Nobody reads a wild mat's news, so its outbox takes none.
const closed_outbox = Outbox { is_last: true }

fn Outbox.add(edit self, text: Str) {
  if @is_last { return }
  @is_last = @text.size + text.size > max_outbox_size
  @text.add(if @is_last { "You fell too far behind, and the tide took you.\n" } else { text })
}

fn Party.tell(edit self, seat: Seat, text: Str) {
  proved require seat < @guests.size

  @guests[seat].outbox.add(text)
}

fn Party.tell_others(edit self, seat: Seat, text: Str) {
  claim @has_players_of(old self)
  claim every other, guest in old @guests {
    @guests[other].outbox == if other == seat { guest.outbox } else { guest.outbox.plus(text) }
  }

  for other in 0..@guests.size {
    if other != seat { @tell(other, text) }
  }
}

fn Party.tell_everyone(edit self, text: Str) {
  claim @has_players_of(old self)
  claim every seat, guest in old @guests { @guests[seat].outbox == guest.outbox.plus(text) }

  for edit guest in @guests { guest.outbox.add(text) }
}

pub fn Party.has_news_for(self, name: Name) -> Bool { @guests[@seat_of(name)].outbox.text != "" }

pub fn Party.take_outbox(edit self, name: Name) -> Outbox {
  // A player gets their own outbox, and nobody else's is touched.
  claim every seat, guest in old @guests {
    if guest.name == name {
      result == guest.outbox and @guests[seat].outbox == Outbox {}
    } else {
      @guests[seat] == guest
    }
  }

  seat = @seat_of(name)
  replace(edit @guests[seat].outbox, Outbox {})
}

// All that's left to send on a connection that has lost its seat.
pub data Parting { link: Link, text: Text }

fn Guest.parting(self, why: Str) -> Parting? {
  Parting { link: try @player.link(), text: @outbox.text + why }
}
