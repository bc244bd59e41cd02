// What becomes of a seat when its mat goes. Between seas it goes too. At sea, a wild mat stands in
// until the sea ends.
part of party

pub fn Party.leave(edit self, name: Name) {
  claim never panics except [Party.seat_of]

  // The party ends with its last person. Otherwise the others stay, and at sea so does the seat.
  claim if every guest in old @guests { guest.name == name or guest.is_wild() } {
    @is_empty()
  } else if old @round is none {
    is_seen_off(old self, self, name)
  } else {
    is_stood_in(old self, self, (old self).seat_of(name), "{name} has gone")
  }

  if @guests.all(guest => guest.name == name or guest.is_wild()) {
    self = Party.new(@name)
    return
  }

  seat = @seat_of(name)
  if @round is none { @see_off(seat) } else { @stand_in(seat, "{name} has gone") }
}

fn Party.see_off(edit self, seat: Seat) {
  proved require @round is none and seat < @guests.size
  claim is_seen_off(old self, self, (old @guests)[seat].name)

  gone = @guests.remove(seat)
  @tell_everyone("{gone.name} drifts away. {@roll_call()}\n")
}

fn Party.stand_in(edit self, seat: Seat, why: Str) {
  proved require @round is not none and seat < @guests.size and not @guests[seat].is_wild()
  proved require any other, guest in @guests { other != seat and not guest.is_wild() }
  claim is_stood_in(old self, self, seat, why)

  // The round stays out until it's waiting again. `go_on_from_dusk` says why.
  var playing = @round.take() else panic("a wild mat only stands in at sea")
  key = @guests[seat].player.key() else panic("only a person has a stand-in")
  @guests[seat].player = :stand_in(key)
  @guests[seat].outbox = closed_outbox
  @announce_stand_in(why)

  playing.stand_in(seat)
  if playing.end_day(@are_wild()) { @go_on_from_dusk(playing) } else { @round = playing }
}

pub const stand_in_warning = "A stand-in reads all hints by the custom, whatever you had agreed."

fn Party.announce_stand_in(edit self, why: Str) {
  claim @has_players_of(old self)
  claim every seat, guest in old @guests {
    @guests[seat].outbox == guest.outbox.after_news_of_stand_in(why, @names(), @are_wild())
  }

  @tell_everyone("{why}, so a wild mat stands in. {@roll_call()}\n")
  @tell_everyone("{stand_in_warning}\n")
}

fn Party.see_off_stand_ins(edit self) {
  proved require @round is none
  claim @has_stayers_of(old self)

  var farewells = ""
  for guest in @guests {
    if guest.player is :stand_in(_) { farewells += "{guest.name} drifts away. " }
  }

  @guests.retain(guest => guest.player is not :stand_in(_))
  spec stayers = @players()
  if farewells != "" { @tell_everyone("\n{farewells}{@roll_call()}\n") }
  prove @players() == stayers
}
