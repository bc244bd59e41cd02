// Turns a line that a player typed into a command.
import ./day { Bubbles, Oxygen, max_oxygen }
import ./sea { Sea }

pub const max_name_size = 10  // A name has to fit under its column of rock.
const max_party_name_size = 32

// Friends see each other's names, so a name is one plain word. It can't be "you", which is what the
// screen calls its reader.
pub type Name = Text where is_name(it)
pub type PartyName = Text where is_party_name(it)

fn is_name(text: Str) -> Bool {
  1 <= text.size <= max_name_size and text.bytes.all(byte => byte is 'a'..='z') and text != "you"
}

fn is_party_name(text: Str) -> Bool {
  1 <= text.size <= max_party_name_size
    and text.bytes.all(byte => byte is 'a'..='z' | '0'..='9' | '-')
}

pub type Command =
  | blank
  | help
  | quit
  | join(party: PartyName, name: Name, key: Text?)
  | invite(Name)
  | dismiss(Name)
  | act(Action)

// What a player can do once they're at a party.
pub type Action = look | story | custom | start(Sea?) | stop | make(Oxygen, Gift?)

// A hint as it's typed.
pub data Gift { friend: Name, bubbles: Bubbles }

// A hint is never more than the oxygen that's made with it.
pub spec fn Action.is_affordable(self) -> Bool {
  if self is :make(made, some(gift)) { gift.bubbles <= made }
}

// The advice never quotes the line, which could hold anything.
pub data Misread { advice: Text }

pub fn parse(line: [u8]) -> Command fails Misread {
  claim never panics
  claim if succeeds and result is :act(action) { action.is_affordable() }

  text = line.utf8_lossy().lower_ascii()
  match text.words().list() {
    [] => :blank
    ["help"] => :help
    ["quit"] => :quit
    ["join", party, name] => :join(parse_party_name(party), parse_name(name), none)
    ["join", party, name, key] => :join(parse_party_name(party), parse_name(name), Text(key))
    ["join", ..] => fail Misread { advice: "Name a party and yourself, as in: join tidepool ann" }
    ["invite", name] => :invite(parse_name(name))
    ["invite", ..] => fail Misread { advice: "Name one wild mat, as in: invite moss" }
    ["dismiss", name] => :dismiss(parse_name(name))
    ["dismiss", ..] => fail Misread { advice: "Name one mat, as in: dismiss moss" }
    ["look"] => :act(:look)
    ["story"] => :act(:story)
    ["custom"] => :act(:custom)
    ["start"] => :act(:start(none))
    ["start", number] => :act(:start(parse_sea(number)))
    ["stop"] => :act(:stop)
    ["make", made] => :act(:make(parse_oxygen(made), none))
    ["make", made, "send", friend, bubbles] | ["make", made, "send", bubbles, "to", friend] =>
      :act(parse_plan_with_hint(made, friend, bubbles))
    ["make", ..] | ["send", ..] => fail Misread {
      advice: "Put your whole day on one line, as in: make 4, or: make 4 send bob 2",
    }
    else => fail Misread { advice: "Mats have no words, only bubbles. Type help for the commands." }
  }
}

fn parse_name(word: Str) -> Name fails Misread {
  Name.of(word) else fail Misread {
    advice: "A name is 1 to {max_name_size} letters, from a to z, and can't be \"you\".",
  }
}

fn parse_party_name(word: Str) -> PartyName fails Misread {
  PartyName.of(word) else fail Misread {
    advice: "A party's name is 1 to {max_party_name_size} letters, digits or dashes.",
  }
}

fn parse_sea(word: Str) -> Sea fails Misread {
  if word.to_int() is some(number) and Sea.numbered(number) is some(found) { return found }
  fail Misread { advice: "The seas are numbered from 1 to {Sea.all.size}." }
}

fn parse_oxygen(word: Str) -> Oxygen fails Misread {
  if word.to_int() is some(number) and Oxygen.of(number) is some(oxygen) { return oxygen }
  fail Misread { advice: "A day's sunlight makes 0 to {max_oxygen} oxygen." }
}

fn parse_bubbles(word: Str) -> Bubbles fails Misread {
  if word.to_int() is some(number) and Bubbles.of(number) is some(bubbles) { return bubbles }
  fail Misread { advice: "A hint is 1, 2 or 3 bubbles, as in: make 4 send bob 2" }
}

fn parse_plan_with_hint(made_word: Str, friend: Str, bubbles_word: Str) -> Action fails Misread {
  made = parse_oxygen(made_word)
  bubbles = parse_bubbles(bubbles_word)
  if bubbles > made {
    fail Misread { advice: "A hint comes out of what you make, so make at least {bubbles}." }
  }

  :make(made, Gift { friend: parse_name(friend), bubbles })
}
