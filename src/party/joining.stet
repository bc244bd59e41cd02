// How a mat gets a seat: by `join`, as a newcomer or with a key, or by `invite`.
part of party

const wrong_key = "That key doesn't fit. It may be mistyped, or its seat may have gone."
const how_to_start = "When everyone is here, type start. Type look to see the seas."

// How a `join` gets a seat, if it isn't refused.
pub type Admission = comes_back(key: Text) | newcomer(is_key_wrong: Bool)

// Decides what a `join` comes to, by the first of four steps that applies. `party` is the one that
// it names, if that exists, and `is_seated` says whether its connection already has a seat.
pub fn judge_join(party: read Party?, name: Name, key: Text?, is_seated: Bool) -> Admission
    fails Refusal {
  claim never panics
  claim if is_seated { fails }
  claim if not is_seated and party is some(named) {
    if key is some(typed) and named.is_key_to(name, typed) {
      succeeds and result == :comes_back(typed)
    } else if named.has_room_for(name) {
      succeeds and result == :newcomer(key is not none)
    } else {
      fails Refusal(refusal) and if named.has_key(name) { refusal.reason == not_a_name }
    }
  }

  is_key_wrong = key is some(typed) and not (party is some(named) and named.is_key_to(name, typed))

  // 1. A key that fits gives its seat back, unless this connection has one.
  if key is some(typed) and not is_key_wrong and not is_seated { return :comes_back(typed) }

  // 2. A key in place of the name is refused, and nothing else is said.
  if party is some(named) { named.check_name(name) }

  // 3. Any other refusal follows the warning about a wrong key.
  obstacle: Text? = match party {
    _ if is_seated => "You are already at a party."
    some(named) if named.round is not none =>
      "That party is out at sea. Try again when they've finished it."
    some(named) => named.refusal_to_seat(name)
    none => none
  }

  if obstacle is some(reason) {
    fail Refusal { reason: if is_key_wrong { "{wrong_key}\n{reason}" } else { reason } }
  }

  // 4. Anyone else gets a new seat, after the same warning.
  :newcomer(is_key_wrong)
}

fn Party.refusal_to_seat(self, name: Name) -> Text? {
  if @guests.size >= max_mats { return "That party already has {max_mats} mats." }
  if @find(name) is not none { return "That party already has a mat named {name}." }
  none
}

pub fn Party.seat_newcomer(edit self, name: Name, new_key: Str, link: Link, is_key_wrong: Bool) {
  proved require @has_room_for(name)
  claim never panics
  claim @has(name)

  outbox = Outbox { text: if is_key_wrong { "{wrong_key}\n" } else { "" } }
  @admit(Guest { name, player: :person(new_key, link), outbox })
  @tell(@seat_of(name), "{@way_back(name, new_key)}{how_to_start}\n")
}

pub fn Party.invite(edit self, host: Name, name: Name) fails Refusal {
  claim never panics except [Party.seat_of]
  claim fails == not (old self).has_room_for(name)
  claim if fails Refusal(refusal) and (old self).has_key(name) { refusal.reason == not_a_name }
  claim if fails { self == old self } else { @names() == (old self).names() + [name] }
  claim if succeeds { @are_wild() == (old self).are_wild() + [true] }

  @check_name(name)
  if @round is not none {
    fail Refusal { reason: "Wild mats can only be invited between seas." }
  }

  if @refusal_to_seat(name) is some(reason) { fail Refusal { reason } }

  @admit(Guest { name, player: :invited, outbox: closed_outbox })
  @tell(@seat_of(host), "Type custom to learn how wild mats play.\n")
}

fn Party.admit(edit self, take guest: Guest) {
  proved require @has_room_for(guest.name)

  name = guest.name
  @guests.push(guest)
  @tell_everyone("{name} drifts in. {@roll_call()}\n")
}

// Gives a person their seat back. Returns the parting for a connection that still held it.
pub fn Party.come_back(edit self, name: Name, key: Str, link: Link) -> Parting? {
  proved require @is_key_to(name, key)
  claim never panics

  // The sea and the plans are as they were, but for their stand-in's. No other seat changes hands.
  claim match old @round {
    some(was) => @round is some(now) and now.is_handed_back(was, @seat_of(name))
    none => @round is none
  }

  claim @names() == (old self).names()
  claim every seat, guest in old @guests {
    if guest.name == name {
      @guests[seat].player == :person(key, link) and result?.link == guest.player.link()
    } else {
      @guests[seat].player == guest.player
    }
  }

  claim every seat in 0..@guests.size { is_told_of_return(old self, self, seat, name) }

  seat = @find(name) else panic("a key is to a seat")
  parting =
    @guests[seat].parting("Your key was used on another connection, so this one is closed.\n")
  if edit @round is some(playing) { playing.hand_back(seat) }
  @guests[seat] = Guest { name, player: :person(key, link), outbox: Outbox {} }
  @welcome_back(seat, name)
  parting
}

fn Party.welcome_back(edit self, seat: Seat, name: Name) {
  proved require seat < @guests.size and @guests[seat].name == name
  proved require @guests[seat].outbox == Outbox {}
  claim @round == old @round and @has_players_of(old self)
  claim every other in 0..@guests.size { is_told_of_return(old self, self, other, name) }

  @tell_everyone("{name} is back. {@roll_call()}\n")
  prove @names() == (old self).names() and @are_wild() == (old self).are_wild()
  prove @guests[seat].outbox == Outbox {}.after_return(name, @names(), @are_wild())
  if @round is some(playing) {
    @tell(
      seat,
      screen.catch_up(
        playing.diary_of(seat),
        playing.plan_of(seat),
        playing.who_has_chosen(),
        @names(),
      ),
    )
  } else {
    @tell(seat, "{how_to_start}\n")
  }

  prove @names() == (old self).names() and @are_wild() == (old self).are_wild()
  prove is_told_of_return(old self, self, seat, name)
}
