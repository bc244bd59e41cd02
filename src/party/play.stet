// A sea at a party, from its start, through each choice and dusk, to its end.
part of party

fn not_at_sea() -> Refusal {
  Refusal { reason: "No sea has begun. Type start to begin one." }
}

fn already_at_sea() -> Refusal { Refusal { reason: "You're already at sea." } }

fn Party.start(edit self, chosen: Sea) fails Refusal {
  proved require any guest in @guests { not guest.is_wild() }
  claim fails == (old @round is not none or @guests.size < 2)
  claim if succeeds { @round is some(playing) and playing.game.sea == chosen }
  claim @has_players_of(old self)
  claim if succeeds {
    every seat in 0..@guests.size { is_told(old self, self, seat, :start) }
  }

  if @round is not none { fail already_at_sea() }
  if @guests.size < min_mats {
    fail Refusal { reason: "One mat is no party. Wait for a friend." }
  }

  dealt = Round.deal(chosen, @are_wild())
  @tell_everyone(screen.arrival(chosen))
  @show_everyone(:morning, dealt)
  @round = dealt
}

fn Party.choose(edit self, seat: Seat, plan: Plan) fails Refusal {
  proved require seat < @guests.size and not @guests[seat].is_wild() and not plan.is_wild
  proved require if plan.hint is some(hint) { hint.to < @guests.size and hint.to != seat }
  claim if old @round is not none and @round is none {
    @has_stayers_of(old self)
  } else {
    @has_players_of(old self)
  }

  claim fails == (old @round is none)
  claim if fails { self == old self }
  claim if old @round is some(was) and @round is some(now) { is_choice(was, now, seat, plan) }
  claim if old @round is some(was) and @round is none { is_last_to_choose(was, seat) }
  claim if succeeds {
    every other in 0..@guests.size {
      is_told(
        old self,
        self,
        other,
        if other == seat { :own_choice(plan) } else { :choice_by(seat) },
      )
    }
  }

  // The round stays out until it's waiting again. `go_on_from_dusk` says why.
  var playing = @round.take() else fail not_at_sea()
  is_first_choice = playing.plan_of(seat) is none
  playing.choose(seat, plan)
  @tell(seat, @progress(playing, seat))

  if playing.end_day(@are_wild()) { return @go_on_from_dusk(playing) }

  // A change of mind isn't announced, or players could signal by repeating it.
  if is_first_choice { @tell_others(seat, "{@guests[seat].name} has chosen.\n") }
  @round = playing
}

// Shows the dusk that has just fallen, and then either ends the sea or begins its next morning.
//
// A party's claims have to hold whenever one of its methods is called, and they say that its round
// hasn't ended and is waiting for somebody. So a caller takes the round out before it adds what may
// be the last plan, and the round only goes back once it's waiting again.
fn Party.go_on_from_dusk(edit self, take playing: Round) {
  proved require @round is none and playing.game.mats() == @guests.size
  proved require if playing.game.ending is none {
    is_waiting_for_people(playing, @guests) and playing.is_at_dawn(@are_wild())
  }

  claim if playing.game.ending is none {
    @has_players_of(old self)
  } else {
    @has_stayers_of(old self)
  }

  claim if playing.game.ending is none {
    @round == playing and every seat, guest in old @guests {
      @guests[seat].outbox
        == guest.outbox.after_dusk(playing.game.view(seat), @names(), @are_wild())
    }
  } else {
    @round is none
  }

  @show_everyone(:dusk, playing)
  if playing.game.record() is some(record) { return @end_sea(record) }

  @show_everyone(:morning, playing)
  @round = playing
}

type TimeOfDay = morning | dusk

fn screen_at(time: TimeOfDay, view: View, names: [Text], are_wild: [Bool]) -> Text {
  proved require view.is_for(names.size) and are_wild.size == names.size

  match time {
    :morning => screen.morning(view, names, are_wild)
    :dusk => screen.dusk(view, names)
  }
}

// Each seat is shown its own view.
fn Party.show_everyone(edit self, time: TimeOfDay, playing: Round) {
  proved require playing.game.mats() == @guests.size
  claim @has_players_of(old self)
  claim every seat, guest in old @guests {
    @guests[seat].outbox
      == guest.outbox.plus(screen_at(time, playing.game.view(seat), @names(), @are_wild()))
  }

  names = @names()
  are_wild = @are_wild()
  for seat in 0..names.size {
    invariant every other, guest in old @guests {
      @guests[other].outbox
        == if other < seat {
          guest.outbox.plus(screen_at(time, playing.game.view(other), names, are_wild))
        } else {
          guest.outbox
        }
    }

    @tell(seat, screen_at(time, playing.game.view(seat), names, are_wild))
  }
}

fn Party.stop(edit self, name: Name) fails Refusal {
  claim fails == (old @round is none)
  claim if fails { self == old self } else { @round is none and @has_stayers_of(old self) }

  var playing = @round.take() else fail not_at_sea()
  playing.call_off()
  @tell_everyone("\n{name} wants to stop, so this sea is called off.\n")
  @end_sea(playing.game.record() else panic("a sea that's called off has a record"))
}

fn Party.end_sea(edit self, record: Record) {
  proved require @round is none and record.is_for(@guests.size)
  claim @round is none and @has_stayers_of(old self)
  claim @past_sea is some(past) and past.record == record and past.names == (old self).names()

  @next_sea = if record.ending is :won { record.sea.next() else :shallows } else { record.sea }
  @tell_everyone(match record.ending {
    :won => festival.celebrate(record.sea, @names(), u64(Random.below(1 << 32)))
    :out_of_days => "\nThe days have run out, and the planet never suspected a thing.\n"
    :called_off => ""
  })

  @tell_everyone(rock.retell(record, @names()))
  @past_sea = Frozen.of(PastSea { record, names: @names() })
  @see_off_stand_ins()
  @tell_everyone("\nType start for sea {@next_sea.number()}, {@next_sea.title}.\n")
}
