// One party: who is at it, the sea that they're playing, and what each of them has yet to be told.
// This file has its data, the claims that always hold of it, and lookups. Each job has a part.
part party/actions
part party/dismissal
part party/joining
part party/keys
part party/leaving
part party/outboxes
part party/play
part party/secrecy
part party/terms

import sha256
import ./command { Action, Gift, Name, PartyName }
import ./custom
import ./day { Hint, Oxygen, Plan, Seat, max_mats, min_mats }
import ./diary { Diary }
import ./festival
import ./game { Record, Story, View }
import ./rock
import ./round { Round, wild_plan }
import ./screen
import ./sea { Sea }

// The connection that a person is using, and when it took their seat.
pub data Link { id: Int, since: MonotonicTime }

// Who plays a seat. A stand-in is a wild mat who holds a person's seat until the sea ends.
type Player = person(key: Text, link: Link) | stand_in(key: Text) | invited

fn Player.key(self) -> Str? {
  match self {
    :person(key, _) | :stand_in(key) => key
    :invited => none
  }
}

fn Player.link(self) -> Link? {
  if self is :person(_, link) { link } else { none }
}

type Guest { name: Name, player: Player, outbox: Outbox }

fn Guest.is_wild(self) -> Bool { @player is not :person(_, _) }

// A sea that has ended, and the names that it was played under.
type PastSea { record: Record, names: List<Name> }
  claim @record.is_for(@names.size)

// A guest's place in the list is their seat. Nobody joins during a round, and one who leaves keeps
// their key, so no seat ever goes to another person. If one did, they might have seen its iron.
pub type Party {
  name: PartyName,
  guests: List<Guest> = [],
  round: Round? = none,
  next_sea: Sea = :shallows,
  past_sea: Frozen<PastSea>? = none,  // The latest. It's shared, since each command copies a party.
}
  claim @guests.size <= max_mats
  claim every seat, guest in @guests {
    every earlier in 0..seat { @guests[earlier].name != guest.name }
  }
  claim if @round is some(playing) {
    playing.game.mats() == @guests.size and playing.game.ending is none
  }
  // A sea is always waiting for somebody, and never for a wild mat.
  claim if @round is some(playing) { is_waiting_for_people(playing, @guests) }
  // A person's seat has no plan but one that they chose, so no dusk can fall until they have.
  claim if @round is some(playing) { do_people_choose(playing, @guests) }
  // Each morning begins with a plan for every wild mat, and none for any person.
  claim every method {
    if @round is some(now) and (old @round)?.game.days_played() != now.game.days_played() {
      now.is_at_dawn(@are_wild())
    }
  }
  // At sea, each seat keeps its name and its key.
  claim every method {
    if (old @round) is not none and @round is not none {
      @guests.size == (old @guests).size and every seat, guest in old @guests {
        @guests[seat].name == guest.name and @guests[seat].player.key() == guest.player.key()
      }
    }
  }
  // Whoever comes or goes between seas, the story stays, for as long as the party does. These two
  // helpers run as a sea ends, when its round has just been taken out.
  claim every method except [go_on_from_dusk, end_sea] {
    if (old @round) is none and @guests.size > 0 { @past_sea == old @past_sea }
  }
  // Everyone is shown every name, so no mat is ever given one that's the key of a seat here.
  claim every method {
    every guest in @guests {
      (old self).has(guest.name) or not (old self).has_key(guest.name)
    }
  }
  // At sea, the only way for a connection to get a seat is with that seat's key.
  claim every method except [come_back] {
    if (old @round) is not none and @round is not none {
      every seat, guest in @guests {
        guest.is_wild() or guest.player == (old @guests)[seat].player
      }
    }
  }

// Why a command did nothing, in words for the player who typed it. Like the party's constant lines,
// the reason has no newline at its end, and gets one as it's sent.
pub data Refusal { reason: Text }

pub fn Party.new(name: PartyName) -> Party { Party { name } }

pub fn Party.is_empty(self) -> Bool { @guests.is_empty() }

pub fn Party.link_of(self, name: Name) -> Link? { @guests[try @find(name)].player.link() }

fn Party.nobody_named(self, name: Name) -> Refusal {
  Refusal { reason: "There's no {name} here. {@roll_call()}" }
}

fn Party.names(self) -> List<Name> { @guests.map(guest => guest.name) }

fn Party.are_wild(self) -> List<Bool> { @guests.map(guest => guest.is_wild()) }

fn Party.roll_call(self) -> Text { screen.roll_call(@names(), @are_wild()) }

fn Party.find(self, name: Name) -> Int? { @guests.find_where(guest => guest.name == name) }

// The seat of a person who is connected.
fn Party.seat_of(self, name: Name) -> Int {
  if @find(name) is some(seat) and not @guests[seat].is_wild() { return seat }
  panic("a connection only acts while it holds its seat")
}
