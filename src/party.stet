// One party: who is at it, the sea that they're playing, and what each of them has yet to be told.
part party/joining
part party/keys
part party/outboxes
part party/secrecy
part party/terms

import sha256
import ./command { Action, Gift, Name, PartyName }
import ./custom
import ./day { Hint, Oxygen, Plan, Seat, max_mats, min_mats }
import ./diary { Diary }
import ./festival
import ./game { Record, Story, View }
import ./rock
import ./round { Round, wild_plan }
import ./screen
import ./sea { Sea }

const patience = 2m  // How old a morning has to be before a person who hasn't chosen is dismissed.

// The connection that a person is using, and when it took their seat.
pub data Link { id: Int, since: MonotonicTime }

// Who plays a seat. A stand-in is a wild mat who holds a person's seat until the sea ends.
type Player = person(key: Text, link: Link) | stand_in(key: Text) | invited

fn Player.key(self) -> Str? {
  match self {
    :person(key, _) | :stand_in(key) => key
    :invited => none
  }
}

fn Player.link(self) -> Link? {
  if self is :person(_, link) { link } else { none }
}

type Guest { name: Name, player: Player, outbox: Outbox }

fn Guest.is_wild(self) -> Bool { @player is not :person(_, _) }

// A sea that has ended, and the names that it was played under.
type PastSea { record: Record, names: List<Name> }
  claim @record.is_for(@names.size)

// A guest's place in the list is their seat. Nobody joins during a round, and one who leaves keeps
// their key, so no seat ever goes to another person. If one did, they might have seen its iron.
pub type Party {
  name: PartyName,
  guests: List<Guest> = [],
  round: Round? = none,
  next_sea: Sea = :shallows,
  past_sea: Frozen<PastSea>? = none,  // The latest. It's shared, since each command copies a party.
}
  claim @guests.size <= max_mats
  claim every seat, guest in @guests {
    every earlier in 0..seat { @guests[earlier].name != guest.name }
  }
  claim if @round is some(playing) {
    playing.game.mats() == @guests.size and playing.game.ending is none
  }
  // A sea is always waiting for somebody, and never for a wild mat.
  claim if @round is some(playing) { is_waiting_for_people(playing, @guests) }
  // A person's seat has no plan but one that they chose, so no dusk can fall until they have.
  claim if @round is some(playing) { do_people_choose(playing, @guests) }
  // Each morning begins with a plan for every wild mat, and none for any person.
  claim every method {
    if @round is some(now) and (old @round)?.game.days_played() != now.game.days_played() {
      now.is_at_dawn(@are_wild())
    }
  }
  claim every method {
    if (old @round) is not none and @round is not none { has_same_seats(@guests, old @guests) }
  }
  // Whoever comes or goes between seas, the story stays, for as long as the party does. These two
  // helpers run as a sea ends, when its round has just been taken out.
  claim every method except [go_on_from_dusk, end_sea] {
    if (old @round) is none and @guests.size > 0 { @past_sea == old @past_sea }
  }
  // Everyone is shown every name, so no mat is ever given one that's the key of a seat here.
  claim every method {
    every guest in @guests {
      (old self).has(guest.name) or not (old self).has_key(guest.name)
    }
  }
  // At sea, the only way for a connection to get a seat is with that seat's key.
  claim every method except [come_back] {
    if (old @round) is not none and @round is not none {
      every seat, guest in @guests {
        guest.is_wild() or guest.player == (old @guests)[seat].player
      }
    }
  }

// Why a command did nothing, in words for the player who typed it. Like the party's constant lines,
// the reason has no newline at its end, and gets one as it's sent.
pub data Refusal { reason: Text }

pub fn Party.new(name: PartyName) -> Party { Party { name } }

pub fn Party.is_empty(self) -> Bool { @guests.is_empty() }

pub fn Party.link_of(self, name: Name) -> Link? { @guests[try @find(name)].player.link() }

// Sends away a wild mat between seas, or an idle person at sea. Returns that person's parting.
pub fn Party.dismiss(edit self, host: Name, name: Name, now: MonotonicTime) -> Parting?
    fails Refusal {
  claim never panics except [Party.seat_of]
  claim if fails { self == old self }
  claim succeeds == any seat, guest in old @guests {
    guest.name == name and match old @round {
      some(was) => not guest.is_wild()
        and name != host
        and was.plan_of(seat) is none
        and now - was.dawn >= 120s
      none => guest.is_wild()
    }
  }

  claim if succeeds and old @round is none { result is none and is_seen_off(old self, self, name) }
  claim if succeeds and old @round is not none {
    seat = (old self).seat_of(name)
    result?.link == (old @guests)[seat].player.link()
      and is_stood_in(old self, self, seat, "{host} has dismissed {name}")
  }

  seat = @find(name) else fail @nobody_named(name)
  if @refusal_to_dismiss(@seat_of(host), seat, now) is some(reason) { fail Refusal { reason } }

  :person(key, _) = @guests[seat].player else {
    @see_off(seat)
    return none
  }

  parting = @guests[seat].parting(
    "{host} has dismissed you, since you hadn't chosen, and a wild mat stands in.\n"
      + "{stand_in_warning}\n{@way_back(name, key)}"
  )
  @stand_in(seat, "{host} has dismissed {name}")
  parting
}

fn Party.refusal_to_dismiss(self, host: Seat, seat: Seat, now: MonotonicTime) -> Text? {
  proved require seat < @guests.size

  guest = @guests[seat]
  playing = @round else {
    return if guest.is_wild() { none } else { "Between seas, only a wild mat can be dismissed." }
  }

  if guest.is_wild() { return "A wild mat can only be dismissed between seas." }
  if seat == host { return "You can't dismiss yourself. Type quit to leave." }
  if playing.plan_of(seat) is not none { return "{guest.name} has already chosen." }

  left = patience - (now - playing.dawn)
  if left <= 0s { return none }
  "It's too early. {guest.name} has {left.ms().ceil_div(1000).with_noun("second", "seconds")} left to choose."
}

pub fn Party.leave(edit self, name: Name) {
  claim never panics except [Party.seat_of]

  // The party ends with its last person. Otherwise the others stay, and at sea so does the seat.
  claim if every guest in old @guests { guest.name == name or guest.is_wild() } {
    @is_empty()
  } else if old @round is none {
    is_seen_off(old self, self, name)
  } else {
    is_stood_in(old self, self, (old self).seat_of(name), "{name} has gone")
  }

  if @guests.all(guest => guest.name == name or guest.is_wild()) {
    self = Party.new(@name)
    return
  }

  seat = @seat_of(name)
  if @round is none { @see_off(seat) } else { @stand_in(seat, "{name} has gone") }
}

fn Party.stand_in(edit self, seat: Seat, why: Str) {
  proved require @round is not none and seat < @guests.size and not @guests[seat].is_wild()
  proved require any other, guest in @guests { other != seat and not guest.is_wild() }
  claim is_stood_in(old self, self, seat, why)

  // The round stays out until it's waiting again. `go_on_from_dusk` says why.
  var playing = @round.take() else panic("a wild mat only stands in at sea")
  key = @guests[seat].player.key() else panic("only a person has a stand-in")
  @guests[seat].player = :stand_in(key)
  @guests[seat].outbox = closed_outbox
  @announce_stand_in(why)

  playing.stand_in(seat)
  if playing.end_day(@are_wild()) { @go_on_from_dusk(playing) } else { @round = playing }
}

pub const stand_in_warning = "A stand-in reads all hints by the custom, whatever you had agreed."

fn Party.announce_stand_in(edit self, why: Str) {
  claim @has_players_of(old self)
  claim every seat, guest in old @guests {
    @guests[seat].outbox == guest.outbox.after_news_of_stand_in(why, @names(), @are_wild())
  }

  @tell_everyone("{why}, so a wild mat stands in. {@roll_call()}\n")
  @tell_everyone("{stand_in_warning}\n")
}

fn Party.see_off(edit self, seat: Seat) {
  proved require @round is none and seat < @guests.size
  claim is_seen_off(old self, self, (old @guests)[seat].name)

  gone = @guests.remove(seat)
  @tell_everyone("{gone.name} drifts away. {@roll_call()}\n")
}

pub fn Party.act(edit self, name: Name, action: Action) fails Refusal {
  proved require action.is_affordable()
  claim never panics except [Party.seat_of]
  claim if old @round is not none and @round is none {
    @has_stayers_of(old self)
  } else {
    @has_players_of(old self)
  }

  claim if fails { self == old self }

  spec actor = (old self).seat_of(name)

  // At sea, each player is sent only what they may know, and a refusal is no exception.
  claim if succeeds {
    every seat in 0..@guests.size {
      match action {
        :look | :story | :custom if seat != actor => is_told(old self, self, seat, :friend_reads)
        :look => is_told(old self, self, seat, :own_look)
        :story => if @round is some(playing) {
          is_told(old self, self, seat, :own_story(playing.game.story(seat)))
        }
        :custom => is_told(old self, self, seat, :own_custom)
        :start(_) => is_told(old self, self, seat, :start)
        :stop => @round is none
        :make(made, gift) if seat == actor => is_told(old self, self, seat, :own_choice(Plan {
          made,
          hint: (old self).address(actor, gift),
        }))
        :make(_, _) => is_told(old self, self, seat, :choice_by(actor))
      }
    }
  }

  claim if old @round is not none {
    expected = (old self).refusal_at_sea(actor, action)
    if fails Refusal(refusal) { expected == refusal } else { expected is none }
  }

  // Anyone may ask for the story, and that changes nothing but their own outbox.
  claim if action is :story {
    succeeds and is_only_told(old self, self, actor, (old self).story(actor))
  }

  // Until dusk, a command changes nothing in the round but its own player's plan.
  claim if succeeds and old @round is some(was) and @round is some(now) {
    match action {
      :make(made, gift) =>
        is_choice(was, now, actor, Plan { made, hint: (old self).address(actor, gift) })
      else => now == was
    }
  }

  // A sea only ends when it's stopped, or at dusk.
  claim if old @round is some(was) and @round is none {
    action is :stop or (action is :make(_, _) and is_last_to_choose(was, actor))
  }

  // Between seas, any of two or more players may start one.
  claim if old @round is none and action is :start(chosen) and @guests.size >= 2 {
    succeeds and @round is some(dealt) and dealt.game.sea == (chosen else old @next_sea)
  }

  seat = @seat_of(name)
  match action {
    :look => @tell(seat, @look(seat))
    :story => @tell(seat, @story(seat))
    :custom => @tell(seat, custom.explain(@round?.game.sea else @next_sea))
    :start(chosen) => @start(chosen else @next_sea)
    :stop => @stop(name)
    :make(made, gift) => @choose(seat, Plan { made, hint: @address(seat, gift) })
  }
}

fn not_at_sea() -> Refusal {
  Refusal { reason: "No sea has begun. Type start to begin one." }
}

fn already_at_sea() -> Refusal { Refusal { reason: "You're already at sea." } }

fn Party.nobody_named(self, name: Name) -> Refusal {
  Refusal { reason: "There's no {name} here. {@roll_call()}" }
}

fn Party.look(self, seat: Seat) -> Text {
  proved require seat < @guests.size

  playing = @round else return "{@roll_call()}\n{screen.chart(@next_sea)}"
  screen.morning(playing.game.view(seat), @names(), @are_wild()) + @progress(playing, seat)
}

fn Party.story(self, seat: Seat) -> Text {
  proved require seat < @guests.size

  if @round is some(playing) { return rock.tell_story(playing.game.story(seat), @names()) }

  past = @past_sea else return rock.no_story
  rock.tell_story(past.record.story(), past.names)
}

fn Party.progress(self, playing: Round, seat: Seat) -> Text {
  proved require seat < @guests.size and playing.game.mats() == @guests.size

  screen.progress(playing.plan_of(seat), playing.who_has_chosen(), @names())
}

fn Party.start(edit self, chosen: Sea) fails Refusal {
  proved require any guest in @guests { not guest.is_wild() }
  claim fails == (old @round is not none or @guests.size < 2)
  claim if succeeds { @round is some(playing) and playing.game.sea == chosen }
  claim @has_players_of(old self)
  claim if succeeds {
    every seat in 0..@guests.size { is_told(old self, self, seat, :start) }
  }

  if @round is not none { fail already_at_sea() }
  if @guests.size < min_mats {
    fail Refusal { reason: "One mat is no party. Wait for a friend." }
  }

  dealt = Round.deal(chosen, @are_wild())
  @tell_everyone(screen.arrival(chosen))
  @show_everyone(:morning, dealt)
  @round = dealt
}

fn Party.address(self, sender: Seat, gift: Gift?) -> Hint? fails Refusal {
  // A hint goes to the friend who was named, and is refused if that's nobody, or its sender.
  claim fails
    == (gift is some(typed)
      and (not @has(typed.friend) or @guests.get(sender)?.name == typed.friend))
  claim if succeeds {
    match gift {
      some(typed) => result is some(hint)
        and hint.bubbles == typed.bubbles
        and @guests[hint.to].name == typed.friend
      none => result is none
    }
  }

  Gift { friend, bubbles } = try gift
  to = @find(friend) else fail @nobody_named(friend)
  if to == sender {
    fail Refusal { reason: "A hint is for a friend, and not for yourself." }
  }

  Hint { to, bubbles }
}

fn Party.choose(edit self, seat: Seat, plan: Plan) fails Refusal {
  proved require seat < @guests.size and not @guests[seat].is_wild() and not plan.is_wild
  proved require if plan.hint is some(hint) { hint.to < @guests.size and hint.to != seat }
  claim if old @round is not none and @round is none {
    @has_stayers_of(old self)
  } else {
    @has_players_of(old self)
  }

  claim fails == (old @round is none)
  claim if fails { self == old self }
  claim if old @round is some(was) and @round is some(now) { is_choice(was, now, seat, plan) }
  claim if old @round is some(was) and @round is none { is_last_to_choose(was, seat) }
  claim if succeeds {
    every other in 0..@guests.size {
      is_told(
        old self,
        self,
        other,
        if other == seat { :own_choice(plan) } else { :choice_by(seat) },
      )
    }
  }

  // The round stays out until it's waiting again. `go_on_from_dusk` says why.
  var playing = @round.take() else fail not_at_sea()
  is_first_choice = playing.plan_of(seat) is none
  playing.choose(seat, plan)
  @tell(seat, @progress(playing, seat))

  if playing.end_day(@are_wild()) { return @go_on_from_dusk(playing) }

  // A change of mind isn't announced, or players could signal by repeating it.
  if is_first_choice { @tell_others(seat, "{@guests[seat].name} has chosen.\n") }
  @round = playing
}

// Shows the dusk that has just fallen, and then either ends the sea or begins its next morning.
//
// A party's claims have to hold whenever one of its methods is called, and they say that its round
// hasn't ended and is waiting for somebody. So a caller takes the round out before it adds what may
// be the last plan, and the round only goes back once it's waiting again.
fn Party.go_on_from_dusk(edit self, take playing: Round) {
  proved require @round is none and playing.game.mats() == @guests.size
  proved require if playing.game.ending is none {
    is_waiting_for_people(playing, @guests) and playing.is_at_dawn(@are_wild())
  }

  claim if playing.game.ending is none {
    @has_players_of(old self)
  } else {
    @has_stayers_of(old self)
  }

  claim if playing.game.ending is none {
    @round == playing and every seat, guest in old @guests {
      @guests[seat].outbox
        == guest.outbox.after_dusk(playing.game.view(seat), @names(), @are_wild())
    }
  } else {
    @round is none
  }

  @show_everyone(:dusk, playing)
  if playing.game.record() is some(record) { return @end_sea(record) }

  @show_everyone(:morning, playing)
  @round = playing
}

type TimeOfDay = morning | dusk

fn screen_at(time: TimeOfDay, view: View, names: [Text], are_wild: [Bool]) -> Text {
  proved require view.is_for(names.size) and are_wild.size == names.size

  match time {
    :morning => screen.morning(view, names, are_wild)
    :dusk => screen.dusk(view, names)
  }
}

// Each seat is shown its own view.
fn Party.show_everyone(edit self, time: TimeOfDay, playing: Round) {
  proved require playing.game.mats() == @guests.size
  claim @has_players_of(old self)
  claim every seat, guest in old @guests {
    @guests[seat].outbox
      == guest.outbox.plus(screen_at(time, playing.game.view(seat), @names(), @are_wild()))
  }

  names = @names()
  are_wild = @are_wild()
  for seat in 0..names.size {
    invariant @has_players_of(old self)
    invariant every other, guest in old @guests {
      @guests[other].outbox
        == if other < seat {
          guest.outbox.plus(screen_at(time, playing.game.view(other), names, are_wild))
        } else {
          guest.outbox
        }
    }

    @tell(seat, screen_at(time, playing.game.view(seat), names, are_wild))
  }
}

fn Party.stop(edit self, name: Name) fails Refusal {
  claim fails == (old @round is none)
  claim if fails { self == old self } else { @round is none and @has_stayers_of(old self) }

  var playing = @round.take() else fail not_at_sea()
  playing.call_off()
  @tell_everyone("\n{name} wants to stop, so this sea is called off.\n")
  @end_sea(playing.game.record() else panic("a sea that's called off has a record"))
}

fn Party.end_sea(edit self, record: Record) {
  proved require @round is none and record.is_for(@guests.size)
  claim @round is none and @has_stayers_of(old self)
  claim @past_sea is some(past) and past.record == record and past.names == (old self).names()

  @next_sea = if record.ending is :won { record.sea.next() else :shallows } else { record.sea }
  @tell_everyone(match record.ending {
    :won => festival.celebrate(record.sea, @names(), u64(Random.below(1 << 32)))
    :out_of_days => "\nThe days have run out, and the planet never suspected a thing.\n"
    :called_off => ""
  })

  @tell_everyone(rock.retell(record, @names()))
  @past_sea = Frozen.of(PastSea { record, names: @names() })
  @see_off_stand_ins()
  @tell_everyone("\nType start for sea {@next_sea.number()}, {@next_sea.title}.\n")
}

fn Party.see_off_stand_ins(edit self) {
  proved require @round is none
  claim @has_stayers_of(old self)

  var farewells = ""
  for guest in @guests {
    if guest.player is :stand_in(_) { farewells += "{guest.name} drifts away. " }
  }

  @guests.retain(guest => guest.player is not :stand_in(_))
  spec stayers = @players()
  if farewells != "" { @tell_everyone("\n{farewells}{@roll_call()}\n") }
  prove @players() == stayers
}

fn Party.names(self) -> List<Name> { @guests.map(guest => guest.name) }

fn Party.are_wild(self) -> List<Bool> { @guests.map(guest => guest.is_wild()) }

fn Party.roll_call(self) -> Text { screen.roll_call(@names(), @are_wild()) }

fn Party.find(self, name: Name) -> Int? { @guests.find_where(guest => guest.name == name) }

// The seat of a person who is connected.
fn Party.seat_of(self, name: Name) -> Int {
  if @find(name) is some(seat) and not @guests[seat].is_wild() { return seat }
  panic("a connection only acts while it holds its seat")
}
