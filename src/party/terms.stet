// The terms in which the party claims who is at it, and what each change does to its seats and its
// round. The server never runs this.
part of party

spec fn Party.has(self, name: Str) -> Bool {
  any guest in @guests { guest.name == name }
}

spec fn Party.has_key(self, word: Str) -> Bool {
  any guest in @guests { guest.player.key() == word }
}

pub spec fn Party.has_room_for(self, name: Str) -> Bool {
  @round is none and @guests.size < 5 and not @has(name) and not @has_key(name)
}

spec fn is_waiting_for_people(playing: Round, guests: [Guest]) -> Bool {
  playing.game.mats() == guests.size
    and (any seat in 0..guests.size { playing.plan_of(seat) is none })
    and every seat, guest in guests {
      if guest.is_wild() { playing.plan_of(seat) is not none }
    }
}

spec fn do_people_choose(playing: Round, guests: [Guest]) -> Bool {
  playing.game.mats() == guests.size and every seat, guest in guests {
    if playing.plan_of(seat) is some(plan) and plan.is_wild { guest.is_wild() }
  }
}

// The same people and wild mats are in the same seats.
spec fn Party.has_players_of(self, before: Party) -> Bool {
  @guests.size == before.guests.size and every seat, guest in @guests {
    guest.name == before.guests[seat].name and guest.player == before.guests[seat].player
  }
}

spec fn Party.players(self) -> [(Name, Player)] { @guests.map(guest => (guest.name, guest.player)) }

// The stand-ins have gone, and the rest are in the same order.
spec fn Party.has_stayers_of(self, before: Party) -> Bool {
  @players() == before.players().filter(((_, player)) => player is not :stand_in(_))
}

spec fn is_last_to_choose(playing: Round, seat: Seat) -> Bool {
  every other in 0..playing.game.mats() { other == seat or playing.plan_of(other) is not none }
}

// The mat at `seat` has chosen `plan`. If it was the last to choose, the day is played with
// everyone's plans. Otherwise nothing else changes.
spec fn is_choice(was: Round, now: Round, seat: Seat, plan: Plan) -> Bool {
  mats = was.game.mats()
  if is_last_to_choose(was, seat) {
    now.game.days_played() == was.game.days_played() + 1 and every other in 0..mats {
      now.game.last_plan(other) == if other == seat { plan } else { was.plan_of(other) }
    }
  } else {
    now.game == was.game and now.dawn == was.dawn and every other in 0..mats {
      now.diary_of(other) == was.diary_of(other)
        and now.plan_of(other) == if other == seat { plan } else { was.plan_of(other) }
    }
  }
}

// Between seas, the named mat has gone, and the rest are in the same order.
spec fn is_seen_off(before: Party, after: Party, name: Str) -> Bool {
  after.round is none
    and after.guests.size == before.guests.size - 1
    and any gone, leaver in before.guests {
      leaver.name == name and every seat, guest in after.guests {
        was = before.guests[if seat < gone { seat } else { seat + 1 }]
        guest.name == was.name and guest.player == was.player
      }
    }
}

// A wild mat has taken the seat, and has chosen unless there was a plan already. The sea goes on,
// unless its last dusk was only waiting for that. The rest are sent just the news, and any dusk.
spec fn is_stood_in(before: Party, after: Party, seat: Seat, why: Str) -> Bool {
  was = before.round else return false
  now = after.round
    else return is_last_to_choose(was, seat) and every other, guest in before.guests {
      other == seat or guest.player is :stand_in(_) or after.has(guest.name)
    }

  is_choice(was, now, seat, was.plan_of(seat) else wild_plan(was.diary_of(seat)))
    and after.names() == before.names()
    and every other, guest in before.guests {
      if other == seat {
        after.guests[other].player is :stand_in(_)
      } else {
        after.guests[other].player == guest.player
          and if guest.outbox.after_stand_in(
            why,
            is_last_to_choose(was, seat),
            now.game.view(other),
            after.names(),
            after.are_wild(),
          ) returns outbox {
            after.guests[other].outbox == outbox
          }
      }
    }
}

// The mat at `seat` has been sent `text`, and the rest of the party is just as it was.
spec fn is_only_told(before: Party, after: Party, seat: Seat, text: Str) -> Bool {
  after.name == before.name
    and after.round == before.round
    and after.next_sea == before.next_sea
    and after.past_sea == before.past_sea
    and after.has_players_of(before)
    and every other, guest in before.guests {
      after.guests[other].outbox
        == if other == seat { guest.outbox.plus(text) } else { guest.outbox }
    }
}
