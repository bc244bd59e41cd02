// One sea, from the deal to its ending. The iron is private to this module, which gives it out in
// two ways: a seat's View or Story, which leave out its own, and the Record, once play is over.
import ./day { Hint, Layer, Plan, Seat, are_valid, inflow, max_mats, max_oxygen, min_mats }
import ./sea { Sea }

pub const least_belch = 3

// The fresh iron that the volcano leaves in a bay that fizzed without the others.
pub type Belch = Size where it >= least_belch

// With a narrow range, fizzing on purpose would tell a mat its iron, and nobody would need hints.
pub fn most_belch(sea: Sea) -> Int { sea.most_iron }

pub type Ending = won | out_of_days | called_off

// `soaked` is the oxygen that has landed since the bay was dealt, or last refilled by a belch.
type Bay { iron: Size, soaked: Size = 0, was_refilled: Bool = false }

pub type Game {
  pub readonly sea: Sea,
  pub readonly ending: Ending? = none,
  bays: List<Bay>,
  layers: List<Layer> = [],
}
  claim min_mats <= @bays.size <= max_mats
  claim every layer in @layers { layer.bands.size == @bays.size }
  claim every bay in @bays { bay.soaked <= @layers.size * max_mats * max_oxygen }
  claim @layers.size <= @sea.days and if @ending is none { @layers.size < @sea.days }
  // The mats have won exactly when every bay fizzed on the last day that was played.
  claim (@ending == :won) == (@layers.last() is some(layer) and all_fizzed(layer))
  // From one day to the next, iron only goes by rusting, and only comes by a belch.
  claim every at, layer in @layers {
    every seat, band in layer.bands {
      if band.escaped > 0 and not all_fizzed(layer) {
        iron_that_night(@layers, @bays, at, seat) >= least_belch
      } else {
        iron_that_night(@layers, @bays, at, seat) == band.iron - band.rusted
      }
    }
  }

// The iron in a bay once the day at `at` was over, and the volcano had belched.
spec fn iron_that_night(layers: [Layer], bays: [Bay], at: Int, seat: Int) -> Int {
  next = layers.get(at + 1) else return bays.get(seat)?.iron else 0
  next.bands.get(seat)?.iron else 0
}

pub spec fn all_fizzed(layer: Layer) -> Bool {
  every band in layer.bands { band.escaped > 0 }
}

pub spec fn is_deal(sea: Sea, iron: [Size]) -> Bool {
  min_mats <= iron.size <= max_mats
    and every amount in iron { sea.least_iron <= amount <= sea.most_iron }
}

// Proofs in other modules may read these. Code can't.
pub spec fn Game.days_played(self) -> Int { @layers.size }
pub spec fn Game.iron_at(self, seat: Int) -> Int { @bays.get(seat)?.iron else 0 }
pub spec fn Game.all_iron(self) -> [Size] { @bays.map(bay => bay.iron) }
pub spec fn Game.soaked_at(self, seat: Int) -> Int { @bays.get(seat)?.soaked else 0 }

pub spec fn Game.has_fizzed(self, seat: Int) -> Bool {
  @layers.last() is some(layer) and layer.bands.get(seat) is some(band) and band.escaped > 0
}

pub spec fn Game.last_plan(self, seat: Int) -> Plan? {
  (try (try @layers.last()).bands.get(seat)).plan
}

pub spec fn Game.was_refilled_at(self, seat: Int) -> Bool {
  @bays.get(seat)?.was_refilled else false
}

// What one day with these plans does, leaving out the belches.
pub spec fn Game.is_day_after(self, was: Game, plans: [Plan]) -> Bool {
  @sea == was.sea
    and @bays.size == was.bays.size
    and plans.size == was.bays.size
    and @days_played() == was.days_played() + 1
    and (@ending is none) == (@ending != :won and @days_played() < @sea.days)
    and (@ending == :won) == (every seat in 0..plans.size { @has_fizzed(seat) })
    and every seat, plan in plans {
      landed = inflow(plans, @sea.current_on(@layers.size), plans.size, seat)
      @last_plan(seat) == plan
        and @has_fizzed(seat) == (landed > was.iron_at(seat))
        and if not @has_fizzed(seat) {
          @iron_at(seat) == was.iron_at(seat) - landed
            and @soaked_at(seat) == was.soaked_at(seat) + landed
            and @was_refilled_at(seat) == was.was_refilled_at(seat)
        }
    }
}

pub fn Game.new(sea: Sea, iron: [Size]) -> Game {
  proved require is_deal(sea, iron)

  Game { sea, bays: iron.map(amount => Bay { iron: amount }) }
}

pub fn Game.mats(self) -> Int { @bays.size }

// Plays out everyone's plans at once. There's a belch for each bay, in case it's needed.
pub fn Game.dusk(edit self, plans: [Plan], belches: [Belch]) {
  require @ending is none and belches.size == @bays.size
  proved require are_valid(plans, @bays.size)
  claim @sea == old @sea and @bays.size == (old @bays).size

  // The day is added to the record as it was played, and no earlier day changes.
  claim @layers.size == (old @layers).size + 1 and @layers[..@layers.size - 1] == old @layers
  claim every seat, band in @layers[@layers.size - 1].bands {
    band.iron == (old @bays)[seat].iron
      and band.plan == plans[seat]
      and band.rusted + band.escaped
        == inflow(plans, @sea.current_on(@layers.size), plans.size, seat)
  }

  claim every at in 0..@layers.size - 1 {
    every seat in 0..@bays.size {
      iron_that_night(@layers, @bays, at, seat) == iron_that_night(old @layers, old @bays, at, seat)
    }
  }

  // Iron only goes by rusting, and only comes by a belch after a fizz that didn't win.
  claim every seat, band in @layers[@layers.size - 1].bands {
    @bays[seat].iron
      == band.iron
        - band.rusted
        + if band.escaped > 0 and @ending != :won { belches[seat] } else { 0 }
  }

  claim every seat, band in @layers[@layers.size - 1].bands {
    @bays[seat].soaked
      == if band.escaped > 0 and @ending != :won {
        0
      } else {
        (old @bays)[seat].soaked + band.rusted + band.escaped
      }
  }

  claim every seat, band in @layers[@layers.size - 1].bands {
    @bays[seat].was_refilled
      == ((old @bays)[seat].was_refilled or (band.escaped > 0 and @ending != :won))
  }

  // Play goes on until the mats win or have had all their days.
  claim (@ending is none) == (@ending != :won and @layers.size < @sea.days)
  claim @ending != :called_off
  claim @is_day_after(old self, plans)

  // A story that was true stays true.
  claim every story: Story {
    if (old self).bears_out(story) { @bears_out(story) }
  }

  layer = day.settle(@bays.map(bay => bay.iron), plans, @sea.current_on(@layers.size + 1))
  has_won = layer.fizzed_together()
  for seat, band in layer.bands {
    edit bay = @bays[seat]
    if band.fizzed() and not has_won {
      bay = Bay { iron: belches[seat], was_refilled: true }
    } else {
      bay.iron -= band.rusted
      bay.soaked += band.rusted + band.escaped
    }
  }

  @layers.push(layer)
  if has_won { @ending = :won } else if @layers.size == @sea.days { @ending = :out_of_days }
}

pub fn Game.call_off(edit self) {
  require @ending is none
  claim @ending == :called_off
  claim @sea == old @sea and @bays == old @bays and @layers == old @layers

  @ending = :called_off
}

// What anyone could see a mat do. How much it made is left out, and so is how much escaped,
// which would tell it how much iron it had.
pub data Sighting { hint: Hint?, fizzed: Bool }

// All that one mat is shown during play.
pub data View {
  sea: Sea,
  seat: Seat,
  days_played: Int,
  iron: List<Size?>,
  soaked: Size,
  was_refilled: Bool,
  yesterday: List<Sighting>,  // empty on the first day
}

// Each of its lists and hints fits a party of this size.
pub spec fn View.is_for(self, mats: Int) -> Bool {
  @seat < mats <= max_mats
    and @iron.size == mats
    and 0 <= @days_played <= @sea.days
    and @yesterday.size <= mats
    and every sighting in @yesterday {
      if sighting.hint is some(hint) { hint.to < mats }
    }
}

pub fn Game.view(self, seat: Seat) -> View {
  require seat < @bays.size
  claim result.is_for(@bays.size)

  // A mat sees everyone's iron except its own.
  claim result.iron.size == @bays.size
  claim every other, iron in result.iron {
    if other == seat { iron is none } else { iron == @bays[other].iron }
  }

  View {
    sea: @sea,
    seat,
    days_played: @layers.size,
    iron: List.filled_by(@bays.size, other => if other == seat { none } else { @bays[other].iron }),
    soaked: @bays[seat].soaked,
    was_refilled: @bays[seat].was_refilled,
    yesterday: match @layers.last() {
      some(layer) =>
        layer.bands.map(band => Sighting { hint: band.plan.hint, fizzed: band.fizzed() })
      none => []
    },
  }
}

// The whole truth about a sea.
pub data Record { sea: Sea, ending: Ending, layers: List<Layer>, iron_left: List<Size> }

pub spec fn Record.is_for(self, mats: Int) -> Bool {
  min_mats <= mats <= max_mats
    and @iron_left.size == mats
    and @layers.size <= @sea.days
    and every layer in @layers { layer.bands.size == mats }
}

pub fn Game.record(self) -> Record? {
  claim (result is none) == (@ending is none)
  claim if result is some(record) { record.layers == @layers and @ending == record.ending }
  claim if result is some(record) {
    record.sea == @sea and record.iron_left == @bays.map(bay => bay.iron)
  }

  claim if result is some(record) {
    every at in 0..@layers.size {
      every seat in 0..@bays.size {
        iron_after(record.layers, record.iron_left, at, seat)
          == iron_that_night(@layers, @bays, at, seat)
      }
    }
  }

  Record { sea: @sea, ending: try @ending, layers: @layers, iron_left: @bays.map(bay => bay.iron) }
}

// What the volcano did to a bay that fizzed without the others.
pub data Outburst { gulped: Size, belched: Size }

// One mat's part in one day. It has no outburst if the bay didn't fizz, if every bay did, or if
// that's kept from the reader.
pub data Deed { plan: Plan, fizzed: Bool, outburst: Outburst? }

// The days whose dusk has fallen, oldest first. Each has a deed for each seat.
pub data Story { sea: Sea, days: List<List<Deed>> }

pub spec fn Story.is_for(self, mats: Int) -> Bool {
  mats <= max_mats and @days.size <= @sea.days and every deeds in @days {
    deeds.size == mats and every deed in deeds {
      if deed.plan.hint is some(hint) { hint.to < mats }
    }
  }
}

// All that the story says has happened in this game.
pub spec fn Game.bears_out(self, story: Story) -> Bool {
  story.sea == @sea and story.days.size <= @layers.size and every at, deeds in story.days {
    deeds.size == @bays.size and every seat, deed in deeds {
      band = @layers[at].bands[seat]
      deed.plan == band.plan
        and deed.fizzed == (band.escaped > 0)
        and if deed.outburst is some(outburst) {
          band.escaped > 0
            and not all_fizzed(@layers[at])
            and outburst.gulped == band.escaped
            and outburst.belched == iron_that_night(@layers, @bays, at, seat)
        }
    }
  }
}

// It's the same as `whole`, except that it may stop sooner, and leave out outbursts.
pub spec fn Story.is_part_of(self, whole: Story) -> Bool {
  @sea == whole.sea and @days.size <= whole.days.size and every at, deeds in @days {
    deeds.size == whole.days[at].size and every seat, deed in deeds {
      full = whole.days[at][seat]
      deed.plan == full.plan
        and deed.fizzed == full.fizzed
        and (deed.outburst is none or deed.outburst == full.outburst)
    }
  }
}

// However the sea goes on and ends, the rock says all that an earlier story said.
pub proof fn the_rock_agrees(ended: Game, record: Record, story: Story) {
  require ended.bears_out(story), ended.record() == record
  claim story.is_part_of(record.story())
}

pub fn Record.story(self) -> Story {
  proved require @is_for(@iron_left.size)
  claim result.is_for(@iron_left.size)

  // It has every day of the record, and leaves nothing out.
  claim result.sea == @sea and result.days.size == @layers.size
  claim every at, deeds in result.days {
    every seat, deed in deeds {
      band = @layers[at].bands[seat]
      deed.plan == band.plan and deed.fizzed == (band.escaped > 0) and match deed.outburst {
        some(outburst) => deed.fizzed
          and not all_fizzed(@layers[at])
          and outburst.gulped == band.escaped
          and outburst.belched == iron_after(@layers, @iron_left, at, seat)
        none => not deed.fizzed or all_fizzed(@layers[at])
      }
    }
  }

  Story { sea: @sea, days: days_of(@layers, @iron_left) }
}

// The story so far, as one mat may read it. An outburst in its own bay is left out, since the gulp
// would tell it the iron that it had, and the belch is the iron that it has.
pub fn Game.story(self, seat: Seat) -> Story {
  require seat < @bays.size
  claim result.is_for(@bays.size)

  // It has every day that was played, and every outburst but the reader's own.
  claim @bears_out(result) and result.days.size == @layers.size
  claim every at, deeds in result.days {
    every other, deed in deeds {
      (deed.outburst is not none) == (other != seat and deed.fizzed and not all_fizzed(@layers[at]))
    }
  }

  Story { sea: @sea, days: days_of(@layers, @bays.map(bay => bay.iron), reader: seat) }
}

fn days_of(layers: [Layer], iron_left: [Size], reader: Seat? = none) -> List<List<Deed>> {
  proved require every layer in layers { layer.bands.size == iron_left.size }

  List.filled_by(layers.size, at => List.filled_by(iron_left.size, seat => {
    band = layers[at].bands[seat]

    // A bay that fizzed had no iron left, so all that it had afterward was belched.
    outburst = Outburst { gulped: band.escaped, belched: iron_after(layers, iron_left, at, seat) }
    is_told = band.fizzed() and not layers[at].fizzed_together() and reader != seat
    Deed { plan: band.plan, fizzed: band.fizzed(), outburst: if is_told { outburst } else { none } }
  }))
}

// A bay's iron once the day at `at` was over.
fn iron_after(layers: [Layer], iron_left: [Size], at: Int, seat: Int) -> Size {
  proved require every layer in layers { layer.bands.size == iron_left.size }
  proved require 0 <= at < layers.size and 0 <= seat < iron_left.size

  if layers.get(at + 1) is some(next) { next.bands[seat].iron } else { iron_left[seat] }
}
