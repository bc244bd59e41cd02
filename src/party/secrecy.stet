// The terms in which the party claims that a player at sea is sent only what they may know. The
// server never runs this.
part of party

// All that one mat may know of a round. It has neither its own iron nor anyone else's plan.
data Sight { view: View, own_plan: Plan?, has_chosen: List<Bool> }

// All that one mat may know of a command.
type Cue =
  | start
  | own_look
  | own_story(Story)
  | own_custom
  | friend_reads  // A friend typed `look`, `story` or `custom`.
  | own_choice(Plan)
  | choice_by(Seat)

fn sight(playing: Round, seat: Seat) -> Sight {
  proved require seat < playing.game.mats()

  Sight {
    view: playing.game.view(seat),
    own_plan: playing.plan_of(seat),
    has_chosen: playing.who_has_chosen(),
  }
}

// If the sea goes on, the player's outbox is just what `Outbox.after` makes of it. That isn't given
// the round, so no secret can change a byte of it, or decide whether it's sent.
spec fn is_told(before: Party, after: Party, seat: Seat, cue: Cue) -> Bool {
  now = after.round else return true
  was = before.round else now
  if before.guests[seat].outbox.after(
    cue,
    sight(was, seat),
    sight(now, seat),
    before.names(),
    before.are_wild(),
  ) returns outbox {
    after.guests[seat].outbox == outbox
  }
}

fn Outbox.after(self, cue: Cue, was: Sight, now: Sight, names: [Text], are_wild: [Bool]) -> Outbox {
  proved require was.is_for(names.size) and now.is_for(names.size) and cue.is_for(names.size)
  proved require are_wild.size == names.size
  claim never panics

  is_dusk = now.view.days_played > was.view.days_played
  match cue {
    :start => @plus(screen.arrival(now.view.sea)).plus(screen.morning(now.view, names, are_wild))
    :own_look => @plus(
      screen.morning(now.view, names, are_wild)
        + screen.progress(now.own_plan, now.has_chosen, names)
    )
    :own_story(story) => @plus(rock.tell_story(story, names))
    :own_custom => @plus(custom.explain(now.view.sea))
    :friend_reads => self
    :own_choice(plan) => {
      var has_chosen = copy was.has_chosen
      has_chosen[was.view.seat] = true
      outbox = @plus(screen.progress(plan, has_chosen, names))
      if is_dusk { outbox.after_dusk(now.view, names, are_wild) } else { outbox }
    }
    :choice_by(_) if is_dusk => @after_dusk(now.view, names, are_wild)
    :choice_by(friend) => if was.has_chosen[friend] {
      self
    } else {
      @plus("{names[friend]} has chosen.\n")
    }
  }
}

fn Outbox.after_dusk(self, view: View, names: [Text], are_wild: [Bool]) -> Outbox {
  proved require view.is_for(names.size) and are_wild.size == names.size

  @plus(screen.dusk(view, names)).plus(screen.morning(view, names, are_wild))
}

fn Outbox.plus(self, text: Str) -> Outbox {
  var outbox = copy self
  outbox.add(text)
  outbox
}

spec fn Sight.is_for(self, mats: Int) -> Bool {
  @view.is_for(mats)
    and @has_chosen.size == mats
    and if @own_plan?.hint is some(hint) { hint.to < mats }
}

spec fn Cue.is_for(self, mats: Int) -> Bool {
  match self {
    :own_choice(plan) => if plan.hint is some(hint) { hint.to < mats }
    :choice_by(friend) => friend < mats
    :own_story(story) => story.is_for(mats)
    else => true
  }
}

fn Outbox.after_stand_in(
  self,
  why: Str,
  is_dusk: Bool,
  view: View,
  names: [Text],
  are_wild: [Bool],
) -> Outbox {
  proved require view.is_for(names.size) and are_wild.size == names.size

  outbox = @after_news_of_stand_in(why, names, are_wild)
  if is_dusk { outbox.after_dusk(view, names, are_wild) } else { outbox }
}

fn Outbox.after_news_of_stand_in(self, why: Str, names: [Text], are_wild: [Bool]) -> Outbox {
  proved require are_wild.size == names.size

  @plus("{why}, so a wild mat stands in. {screen.roll_call(names, are_wild)}\n")
    .plus("A stand-in reads all hints by the custom, whatever you had agreed.\n")
}

// At sea, a person who comes back is sent only their own seat's diary and plan. The rest are sent
// just the news.
spec fn is_told_of_return(before: Party, after: Party, seat: Seat, name: Str) -> Bool {
  playing = after.round else return true
  if before.guests[seat].name == name {
    if outbox_on_return(
      name,
      playing.diary_of(seat),
      playing.plan_of(seat),
      playing.who_has_chosen(),
      after.names(),
      after.are_wild(),
    ) returns outbox {
      after.guests[seat].outbox == outbox
    }
  } else if before.guests[seat].outbox.after_return(
    name,
    after.names(),
    after.are_wild(),
  ) returns outbox {
    after.guests[seat].outbox == outbox
  }
}

fn Outbox.after_return(self, name: Str, names: [Text], are_wild: [Bool]) -> Outbox {
  proved require are_wild.size == names.size

  @plus("{name} is back. {screen.roll_call(names, are_wild)}\n")
}

fn outbox_on_return(
  name: Str,
  diary: Diary,
  own_plan: Plan?,
  has_chosen: [Bool],
  names: [Text],
  are_wild: [Bool],
) -> Outbox {
  proved require diary.mats() == names.size and has_chosen.size == names.size
  proved require are_wild.size == names.size
    and if own_plan?.hint is some(sent) { sent.to < names.size }

  Outbox {}.after_return(name, names, are_wild)
    .plus(screen.catch_up(diary, own_plan, has_chosen, names))
}

fn Party.refusal_at_sea(self, seat: Seat, action: Action) -> Refusal? {
  if action is :start(_) { return already_at_sea() }
  if action is :make(_, gift) {
    _ = @address(seat, gift) catch refusal { return refusal }
  }

  none
}

// Whether a command is refused at sea, and in what words, depends only on who is there.
pub proof fn a_refusal_reveals_nothing(one: Party, another: Party, seat: Seat, action: Action) {
  require one.names() == another.names(), one.are_wild() == another.are_wild()
  claim one.refusal_at_sea(seat, action) == another.refusal_at_sea(seat, action)
}
