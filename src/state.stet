// The parties, which all connections share. A change runs on a draft, so if it fails or panics, the
// state stays as it was and the other connections carry on.
import clock
import shared_state { SharedState, Table, Tx, Visitor }
import tasks
import ./command { Action, Name, PartyName }
import ./party { Link, Outbox, Parting, Party, Refusal, judge_join }

const key_size = 10
const party_changed = tasks.Notify.new()

pub shared port Shared = SharedState<State>

// A party lasts only while someone is connected to it, and a parting only while its connection is
// open, so the listener's limits bound these tables. Partings are kept apart, since a connection
// may be slow to read its last words, and by then its seat or its party may be gone.
pub type State {
  parties: Table<Text, Party> = Table(),
  partings: Table<Int, Text> = Table(),  // by the id of a link
  last_link_id: Int = 0,
}

fn State.visit_tables(edit self, edit visitor: Visitor) {
  @parties.visit(edit visitor)
  @partings.visit(edit visitor)
}

fn State.part_with(edit self, parting: Parting?) {
  if parting is some(last) { @partings.put(last.link.id, last.text) }
}

pub fn new() -> SharedState<State> { shared_state.new(State {}, State.visit_tables) }

// A connection's place at a party, which it holds until it has a parting. However the connection
// ends, this is dropped, and its player leaves.
pub unique type Membership { party_name: PartyName, name: Name, link: Link }
  cleanup leave(party_name, name, link)

// Carries out a `join` from a connection that has no seat. Returns none, and leaves the seat alone,
// if the key fits but another connection took the seat less than `pace` ago.
pub fn join(party_name: PartyName, name: Name, key: Text?, pace: Duration) -> Membership?
    fails Refusal {
  link: Link? = shared_state.change(Shared, (state, tx) => {
    state.last_link_id += 1
    newest = Link { id: state.last_link_id, since: Clock.monotonic() }
    edit party = state.parties.get_or_insert(party_name, Party.new(party_name))
    match judge_join(party, name, key, is_seated: false) {
      :comes_back(own_key) => {
        if party.link_of(name) is some(held) and newest.since - held.since < pace { return none }

        parting = party.come_back(name, own_key, newest)
        state.part_with(parting)
      }
      :newcomer(is_key_wrong) => party.seat_newcomer(name, new_key(), newest, is_key_wrong)
    }

    tx.wake_all(news_of(party_name))
    newest
  })

  Membership { party_name, name, link: try link }
}

// Fails with the answer to a `join` from a connection that already has a seat.
pub fn refuse_join(party_name: PartyName, name: Name, key: Text?) fails Refusal {
  _ = shared_state.read(
    Shared,
    state => judge_join(state.parties.get(party_name), name, key, is_seated: true),
  )
}

fn new_key() -> Text {
  var key = ""
  for _ in 0..key_size { key.push(u8('a' + clock.random_id(26))) }
  key
}

fn leave(party_name: PartyName, name: Name, link: Link) {
  shared_state.change(Shared, (state, tx) => {
    if state.partings.has(link.id) { return state.partings.remove(link.id) }

    state.parties.at_to_edit(party_name).leave(name)
    if state.parties.at(party_name).is_empty() { state.parties.remove(party_name) }
    tx.wake_all(news_of(party_name))
  })
}

fn news_of(party_name: PartyName) -> tasks.Notify { party_changed.derive_from_text(party_name) }

pub fn Membership.act(self, action: Action) fails Refusal {
  proved require action.is_affordable()

  @change_party(party => {
    party.act(@name, action)
    none
  })
}

pub fn Membership.invite(self, name: Name) fails Refusal {
  @change_party(party => {
    party.invite(@name, name)
    none
  })
}

pub fn Membership.dismiss(self, name: Name) fails Refusal {
  @change_party(party => party.dismiss(@name, name, Clock.monotonic()))
}

// A command that arrives on a connection that has lost its seat does nothing. One that takes
// away a friend's seat returns their parting.
fn Membership.change_party(
  self,
  change: pure fn(edit Party) -> Parting? fails Refusal allowing clock.Rerunnable,
) fails Refusal {
  shared_state.change(Shared, (state, tx) => {
    if state.partings.has(@link.id) { return }

    parting = change(edit state.parties.at_to_edit(@party_name))
    state.part_with(parting)
    tx.wake_all(@news())
  })
}

// Woken whenever there may be something new in this player's outbox.
pub fn Membership.news(self) -> tasks.Notify { news_of(@party_name) }

pub fn Membership.has_news(self) -> Bool {
  shared_state.read(
    Shared,
    state => state.partings.has(@link.id) or state.parties.at(@party_name).has_news_for(@name),
  )
}

pub fn Membership.take_outbox(self) -> Outbox {
  shared_state.change(Shared, (state, _) => {
    if state.partings.get(@link.id) is some(text) { return Outbox { text, is_last: true } }
    state.parties.at_to_edit(@party_name).take_outbox(@name)
  })
}
