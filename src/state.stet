// The parties, which all connections share. A change runs on a draft, so if it fails or panics, the
// state stays as it was and the other connections carry on.
import clock
import shared_state { SharedState, Table, Tx, Visitor }
import tasks
import ./command { Action, Name, PartyName }
import ./party { Outbox, Party, Refusal }

const party_changed = tasks.Notify.new()

pub shared port Shared = SharedState<State>

// A party lasts only while someone is connected to it, so the listener's limits bound this table.
pub type State { parties: Table<Text, Party> = Table() }

fn State.visit_tables(edit self, edit visitor: Visitor) { @parties.visit(edit visitor) }

pub fn new() -> SharedState<State> { shared_state.new(State {}, State.visit_tables) }

// A player's place at a party. However their connection ends, this is dropped, and they leave.
pub unique type Membership { party_name: PartyName, name: Name } cleanup leave(party_name, name)

pub fn join(party_name: PartyName, name: Name) -> Membership fails Refusal {
  shared_state.change(Shared, (state, tx) => {
    state.parties.get_or_insert(party_name, Party.new()).join(name)
    tx.wake_all(news_of(party_name))
  })

  Membership { party_name, name }
}

fn leave(party_name: PartyName, name: Name) {
  shared_state.change(Shared, (state, tx) => {
    state.parties.at_to_edit(party_name).leave(name)
    if state.parties.at(party_name).is_empty() { state.parties.remove(party_name) }
    tx.wake_all(news_of(party_name))
  })
}

fn news_of(party_name: PartyName) -> tasks.Notify { party_changed.derive_from_text(party_name) }

pub fn Membership.act(self, action: Action) fails Refusal {
  proved require action.is_affordable()

  @change_party(party => party.act(@name, action))
}

pub fn Membership.invite(self, name: Name) fails Refusal {
  @change_party(party => party.invite(@name, name))
}

pub fn Membership.dismiss(self, name: Name) fails Refusal {
  @change_party(party => party.dismiss(name))
}

fn Membership.change_party(
  self,
  change: pure fn(edit Party) fails Refusal allowing clock.Rerunnable,
) fails Refusal {
  shared_state.change(Shared, (state, tx) => {
    change(edit state.parties.at_to_edit(@party_name))
    tx.wake_all(@news())
  })
}

// Woken whenever there may be something new in this player's outbox.
pub fn Membership.news(self) -> tasks.Notify { news_of(@party_name) }

pub fn Membership.has_news(self) -> Bool {
  shared_state.read(Shared, state => state.parties.at(@party_name).has_news_for(@name))
}

pub fn Membership.take_outbox(self) -> Outbox {
  shared_state.change(
    Shared,
    (state, _) => state.parties.at_to_edit(@party_name).take_outbox(@name),
  )
}
