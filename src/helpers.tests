// Helpers for tests that play at a real party, with no server around it.
import random { Rng }
import ./command { Name }
import ./party { Link, Party, judge_join }
import ./sea { Sea }

// Seats are in the order of joining, so these aren't in the alphabet's.
pub const five_names: List<Name> = ["ed", "ann", "di", "bob", "cy"]

pub fn key_for(name: Name) -> Text { name.pad_end(10, 'z') }

fn new_link() -> Link { Link { id: 0, since: Clock.monotonic() } }

// Joins with no key, and fails if that's refused.
pub fn arrive(edit party: Party, name: Name) {
  _ = judge_join(party, name, none, is_seated: false)
  party.seat_newcomer(name, key_for(name), new_link(), is_key_wrong: false)
}

pub fn come_back(edit party: Party, name: Name) {
  if not party.is_key_to(name, key_for(name)) { panic("{name} has no seat") }
  _ = party.come_back(name, key_for(name), new_link())
}

pub fn party_of(names: [Name]) -> Party {
  var party = Party.new("pool")
  for name in names { arrive(edit party, name) }
  party
}

// Gives the first numbers that it's asked for, and then always 0.
pub data RiggedLuck { numbers: List<Int>, used: Size = 0 }

pub RiggedLuck is Random {
  fn below(edit self, n: Int) -> Int {
    @used += 1
    (@numbers.get(@used - 1) else 0).clamp(0, max(n - 1, 0))
  }

  fn bytes(edit self, n: Int) -> List<u8> { List.filled(n, 0) }
}

pub fn any_deal(edit rng: Rng, sea: Sea, mats: Int) -> List<Int> {
  List.filled_by(mats, _ => sea.least_iron + rng.below(sea.most_iron - sea.least_iron + 1))
}

// `deal` has each seat's iron.
pub fn start_sea(edit party: Party, starter: Name, sea: Sea, deal: [Int]) {
  with Random = RiggedLuck { numbers: deal.map(iron => iron - sea.least_iron) } {
    party.act(starter, :start(sea))
  }
}

pub fn type_in(edit party: Party, name: Name, line: Str) {
  :act(action) = command.parse(line) else panic("no move")
  party.act(name, action)
}

// Returns just what this line brings its player. Their earlier news is dropped.
pub fn reply_to(edit party: Party, name: Name, line: Str) -> Text {
  _ = party.take_outbox(name)
  type_in(edit party, name, line)
  party.take_outbox(name).text
}

// Joins wrapped lines, and leaves one space between words.
pub fn unwrapped(text: Str) -> Text { text.words().list().join(" ") }
