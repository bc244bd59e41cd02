// `dismiss`: who may be sent away, and when. leaving.stet has what then becomes of their seat.
part of party

const patience = 2m  // How old a morning has to be before a person who hasn't chosen is dismissed.

// Sends away a wild mat between seas, or an idle person at sea. Returns that person's parting.
pub fn Party.dismiss(edit self, host: Name, name: Name, now: MonotonicTime) -> Parting?
    fails Refusal {
  claim never panics except [Party.seat_of]
  claim if fails { self == old self }
  claim succeeds == any seat, guest in old @guests {
    guest.name == name and match old @round {
      some(was) => not guest.is_wild()
        and name != host
        and was.plan_of(seat) is none
        and now - was.dawn >= 120s
      none => guest.is_wild()
    }
  }

  claim if succeeds and old @round is none { result is none and is_seen_off(old self, self, name) }
  claim if succeeds and old @round is not none {
    seat = (old self).seat_of(name)
    result?.link == (old @guests)[seat].player.link()
      and is_stood_in(old self, self, seat, "{host} has dismissed {name}")
  }

  seat = @find(name) else fail @nobody_named(name)
  if @refusal_to_dismiss(@seat_of(host), seat, now) is some(reason) { fail Refusal { reason } }

  :person(key, _) = @guests[seat].player else {
    @see_off(seat)
    return none
  }

  parting = @guests[seat].parting(
    "{host} has dismissed you, since you hadn't chosen, and a wild mat stands in.\n"
      + "{stand_in_warning}\n{@way_back(name, key)}"
  )
  @stand_in(seat, "{host} has dismissed {name}")
  parting
}

fn Party.refusal_to_dismiss(self, host: Seat, seat: Seat, now: MonotonicTime) -> Text? {
  proved require seat < @guests.size

  guest = @guests[seat]
  playing = @round else {
    return if guest.is_wild() { none } else { "Between seas, only a wild mat can be dismissed." }
  }

  if guest.is_wild() { return "A wild mat can only be dismissed between seas." }
  if seat == host { return "You can't dismiss yourself. Type quit to leave." }
  if playing.plan_of(seat) is not none { return "{guest.name} has already chosen." }

  left = patience - (now - playing.dawn)
  if left <= 0s { return none }
  "It's too early. {guest.name} has {left.ms().ceil_div(1000).with_noun("second", "seconds")} left to choose."
}
