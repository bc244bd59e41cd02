// Turns a line that a player typed into a command.

pub const max_name_size = 10  // A name has to fit under its column of rock.
const max_party_name_size = 32

// Friends see each other's names, so a name has nothing that could pass for the server's words.
pub type Name = Text where is_name(it)
pub type PartyName = Text where is_party_name(it)

fn is_name(text: Str) -> Bool {
  1 <= text.size <= max_name_size and text.bytes.all(byte => byte is 'a'..='z')
}

fn is_party_name(text: Str) -> Bool {
  1 <= text.size <= max_party_name_size
    and text.bytes.all(byte => byte is 'a'..='z' | '0'..='9' | '-')
}

pub type Command = blank | help | quit | join(party: PartyName, name: Name)

// The advice never quotes the line, which could hold anything.
pub data Misread { advice: Text }

pub fn parse(line: [u8]) -> Command fails Misread {
  text = line.utf8_lossy().lower_ascii()
  match text.words().list() {
    [] => :blank
    ["help"] => :help
    ["quit"] => :quit
    ["join", party, name] => :join(parse_party_name(party), parse_name(name))
    ["join", ..] => fail Misread { advice: "Name a party and yourself, as in: join tidepool ann" }
    else => fail Misread { advice: "Mats have no words, only bubbles. Type help for the commands." }
  }
}

fn parse_name(word: Str) -> Name fails Misread {
  Name.of(word) else fail Misread { advice: "A name is 1 to {max_name_size} letters, from a to z." }
}

fn parse_party_name(word: Str) -> PartyName fails Misread {
  PartyName.of(word) else fail Misread {
    advice: "A party's name is 1 to {max_party_name_size} letters, digits or dashes.",
  }
}
