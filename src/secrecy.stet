// The proof that a mat's own iron has no effect on what it's shown, except by making its bay fizz.
// It compares two games, on the first morning and then from each day to the next. The server never
// runs this.
import ./day { Plan, Seat, are_valid }
import ./game { Belch, Game, is_deal }
import ./sea { Sea }

// Two deals that differ only in one mat's iron look the same to that mat.
pub proof fn the_deal_is_hidden(sea: Sea, one: [Size], another: [Size], seat: Seat) {
  require is_deal(sea, one), is_deal(sea, another), seat < one.size, one.size == another.size
  require every other in 0..one.size { other == seat or one[other] == another[other] }
  claim Game.new(sea, one).view(seat) == Game.new(sea, another).view(seat)
  claim Game.new(sea, one).story(seat) == Game.new(sea, another).story(seat)
}

// Two games that look the same to a mat today look the same tomorrow, unless its bay fizzes in
// just one of them. Even the fresh iron that it's belched may differ. If its story has been the
// same in both, that stays so too.
pub fn a_day_reveals_nothing(
  take one: Game,
  take another: Game,
  seat: Seat,
  plans: [Plan],
  belches: [Belch],
  own_belch: Belch,
) -> Bool {
  proved require one.ending is none and another.ending is none
  proved require are_valid(plans, one.mats()) and belches.size == one.mats() and seat < one.mats()
  proved require another.mats() == one.mats() and one.view(seat) == another.view(seat)
  claim result

  spec mats = one.mats()
  prove one.sea == another.sea and one.days_played() == another.days_played()
  prove every other in 0..mats {
    other == seat or one.iron_at(other) == another.iron_at(other)
  } by {
    prove one.view(seat).iron[other] == another.view(seat).iron[other]
  }

  old_story = one.story(seat)
  had_same_story = old_story == another.story(seat)
  var other_belches: List<Belch> = copy belches
  other_belches[seat] = own_belch
  one.dusk(plans, belches)
  another.dusk(plans, other_belches)

  seen = one.view(seat)
  also_seen = another.view(seat)
  if seen.yesterday[seat].fizzed != also_seen.yesterday[seat].fizzed { return true }

  prove every other in 0..mats { one.has_fizzed(other) == another.has_fizzed(other) }
  prove one.ending == another.ending
  prove every other in 0..mats {
    other == seat or one.iron_at(other) == another.iron_at(other)
  }

  prove seen.iron == also_seen.iron
  prove every other in 0..mats { seen.yesterday[other] == also_seen.yesterday[other] }
  prove seen.yesterday == also_seen.yesterday

  story = one.story(seat)
  other_story = another.story(seat)
  if had_same_story {
    spec today = old_story.days.size
    prove one.bears_out(old_story) and another.bears_out(old_story)
    prove every at in 0..today {
      every other in 0..mats { story.days[at][other] == old_story.days[at][other] }
    }

    prove every at in 0..today {
      every other in 0..mats { other_story.days[at][other] == old_story.days[at][other] }
    }

    prove every other in 0..mats { story.days[today][other] == other_story.days[today][other] }
    prove every at in 0..=today { story.days[at] == other_story.days[at] }
    prove story == other_story
  }

  seen == also_seen
    and one.ending == another.ending
    and (not had_same_story or story == other_story)
}
