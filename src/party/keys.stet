// A person's key, which gets their seat back and mustn't be shown to anyone else.
part of party

fn Guest.has_key(self, word: Str) -> Bool {
  @player.key() is some(own) and sha256.constant_time_eq(own, word)
}

pub fn Party.is_key_to(self, name: Name, key: Str) -> Bool {
  claim result == any guest in @guests { guest.name == name and guest.player.key() == key }

  seat = @find(name) else return false
  @guests[seat].has_key(key)
}

const not_a_name = "That's a key, not a name. Type: join PARTY NAME KEY"

// A key would pass for a name, and everyone would be shown it.
fn Party.check_name(self, name: Name) fails Refusal {
  claim fails == @has_key(name)

  if @guests.any(guest => guest.has_key(name)) { fail Refusal { reason: not_a_name } }
}

fn Party.way_back(self, name: Name, key: Str) -> Text {
  "To get your seat back, connect again and type this line. Keep it to yourself.\n"
    + "join {@name} {name} {key}\n"
}
