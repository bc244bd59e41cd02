// Runs the commands that read or play a sea. Those that only read are answered here, and the rest
// in play.stet.
part of party

pub fn Party.act(edit self, name: Name, action: Action) fails Refusal {
  proved require action.is_affordable()
  claim never panics except [Party.seat_of]
  claim if old @round is not none and @round is none {
    @has_stayers_of(old self)
  } else {
    @has_players_of(old self)
  }

  claim if fails { self == old self }

  spec actor = (old self).seat_of(name)

  // At sea, each player is sent only what they may know, and a refusal is no exception.
  claim if succeeds {
    every seat in 0..@guests.size {
      match action {
        :look | :story | :custom if seat != actor => is_told(old self, self, seat, :friend_reads)
        :look => is_told(old self, self, seat, :own_look)
        :story => if @round is some(playing) {
          is_told(old self, self, seat, :own_story(playing.game.story(seat)))
        }
        :custom => is_told(old self, self, seat, :own_custom)
        :start(_) => is_told(old self, self, seat, :start)
        :stop => @round is none
        :make(made, gift) if seat == actor => is_told(old self, self, seat, :own_choice(Plan {
          made,
          hint: (old self).address(actor, gift),
        }))
        :make(_, _) => is_told(old self, self, seat, :choice_by(actor))
      }
    }
  }

  claim if old @round is not none {
    expected = (old self).refusal_at_sea(actor, action)
    if fails Refusal(refusal) { expected == refusal } else { expected is none }
  }

  // Anyone may ask for the story, and that changes nothing but their own outbox.
  claim if action is :story {
    succeeds and is_only_told(old self, self, actor, (old self).story(actor))
  }

  // Until dusk, a command changes nothing in the round but its own player's plan.
  claim if succeeds and old @round is some(was) and @round is some(now) {
    match action {
      :make(made, gift) =>
        is_choice(was, now, actor, Plan { made, hint: (old self).address(actor, gift) })
      else => now == was
    }
  }

  // A sea only ends when it's stopped, or at dusk.
  claim if old @round is some(was) and @round is none {
    action is :stop or (action is :make(_, _) and is_last_to_choose(was, actor))
  }

  // Between seas, any of two or more players may start one.
  claim if old @round is none and action is :start(chosen) and @guests.size >= 2 {
    succeeds and @round is some(dealt) and dealt.game.sea == (chosen else old @next_sea)
  }

  seat = @seat_of(name)
  match action {
    :look => @tell(seat, @look(seat))
    :story => @tell(seat, @story(seat))
    :custom => @tell(seat, custom.explain(@round?.game.sea else @next_sea))
    :start(chosen) => @start(chosen else @next_sea)
    :stop => @stop(name)
    :make(made, gift) => @choose(seat, Plan { made, hint: @address(seat, gift) })
  }
}

fn Party.look(self, seat: Seat) -> Text {
  proved require seat < @guests.size

  playing = @round else return "{@roll_call()}\n{screen.chart(@next_sea)}"
  screen.morning(playing.game.view(seat), @names(), @are_wild()) + @progress(playing, seat)
}

fn Party.story(self, seat: Seat) -> Text {
  proved require seat < @guests.size

  if @round is some(playing) { return rock.tell_story(playing.game.story(seat), @names()) }

  past = @past_sea else return rock.no_story
  rock.tell_story(past.record.story(), past.names)
}

fn Party.progress(self, playing: Round, seat: Seat) -> Text {
  proved require seat < @guests.size and playing.game.mats() == @guests.size

  screen.progress(playing.plan_of(seat), playing.who_has_chosen(), @names())
}

fn Party.address(self, sender: Seat, gift: Gift?) -> Hint? fails Refusal {
  // A hint goes to the friend who was named, and is refused if that's nobody, or its sender.
  claim fails
    == (gift is some(typed)
      and (not @has(typed.friend) or @guests.get(sender)?.name == typed.friend))
  claim if succeeds {
    match gift {
      some(typed) => result is some(hint)
        and hint.bubbles == typed.bubbles
        and @guests[hint.to].name == typed.friend
      none => result is none
    }
  }

  Gift { friend, bubbles } = try gift
  to = @find(friend) else fail @nobody_named(friend)
  if to == sender {
    fail Refusal { reason: "A hint is for a friend, and not for yourself." }
  }

  Hint { to, bubbles }
}
