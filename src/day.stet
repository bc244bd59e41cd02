// The chemistry of one day: where the oxygen lands, and what becomes of it.

pub const min_mats = 2
pub const max_mats = 5
pub const max_oxygen = 5
pub const max_hint = 3

pub type Seat = Int where 0 <= it < max_mats
pub type Oxygen = Int where 0 <= it <= max_oxygen
pub type Bubbles = Int where 1 <= it <= max_hint

pub data Hint { to: Seat, bubbles: Bubbles }

// What a mat chooses in the morning. The hint comes out of what it makes. `is_wild` is for the
// rock, which tells whether a wild mat chose it.
pub data Plan { made: Oxygen, hint: Hint? = none, is_wild: Bool = false }
  where size_of(hint) <= made

pub fn size_of(hint: Hint?) -> Int { hint?.bubbles else 0 }

pub type Strength = Int where 0 <= it < max_hint

// The bays form a ring, in the order of their seats. A current carries up to `strength` bubbles of
// each hint one bay farther around it.
pub data Current { strength: Strength = 0, is_reversed: Bool = false }

pub fn Current.carried(self, hint: Hint) -> Int {
  // Every hint changes the thing that it's hinting at, so at least one bubble stays.
  claim 0 <= result < hint.bubbles

  min(@strength, hint.bubbles - 1)
}

pub fn Current.downstream(self, bay: Int, mats: Int) -> Int {
  require 0 <= bay < mats
  claim 0 <= result < mats

  if @is_reversed {
    if bay == 0 { mats - 1 } else { bay - 1 }
  } else {
    if bay == mats - 1 { 0 } else { bay + 1 }
  }
}

// What happened in one bay on one day.
pub data Band {
  iron: Size,  // in the morning
  plan: Plan,
  rusted: Size,
  escaped: Size,  // the bubbles that found no iron left
}

pub fn Band.fizzed(self) -> Bool { @escaped > 0 }

// One day in the whole sea, with a band for each seat.
pub type Layer { pub readonly bands: List<Band> }
  claim @bands.size <= max_mats
  claim every band in @bands {
    band.rusted + band.escaped <= max_mats * max_oxygen
      and if band.plan.hint is some(hint) { hint.to < @bands.size }
  }
  // Every bubble that was made either rusted iron or escaped.
  claim @bands.sum(band => band.plan.made)
    == @bands.sum(band => band.rusted) + @bands.sum(band => band.escaped)
  // No bubble escapes while there's iron left, and none rusts iron that isn't there.
  claim every band in @bands {
    band.rusted <= band.iron and if band.escaped > 0 { band.rusted == band.iron }
  }

pub fn Layer.fizzed_together(self) -> Bool { @bands.all(band => band.fizzed()) }

// There's a plan for each mat, and each hint is for a friend who is there.
pub spec fn are_valid(plans: [Plan], mats: Int) -> Bool {
  min_mats <= mats <= max_mats and plans.size == mats and every seat, plan in plans {
    if plan.hint is some(hint) { hint.to < mats and hint.to != seat }
  }
}

// How much of what the mat at `seat` makes ends up in `bay`.
pub spec fn share(plan: Plan, current: Current, mats: Int, seat: Int, bay: Int) -> Int {
  kept = if bay == seat { plan.made - size_of(plan.hint) } else { 0 }
  hint = plan.hint else return kept
  carried = min(current.strength, hint.bubbles - 1)
  step = if current.is_reversed { -1 } else { 1 }
  is_next = bay == hint.to + step or bay == hint.to + step - step * mats
  kept
    + (if bay == hint.to { hint.bubbles - carried } else { 0 })
    + if is_next { carried } else { 0 }
}

// How much ends up in `bay` from the mats in the first `count` seats.
pub spec fn inflow(plans: [Plan], current: Current, count: Int, bay: Int) -> Int {
  if count <= 0 or count > plans.size { return 0 }
  inflow(plans, current, count - 1, bay)
    + share(plans[count - 1], current, plans.size, count - 1, bay)
}

// Returns the oxygen that lands in each bay. That never depends on anyone's iron.
fn spread(plans: [Plan], current: Current) -> List<Size> {
  proved require are_valid(plans, plans.size)
  claim result.size == plans.size
  claim result.sum() == plans.sum(plan => plan.made)
  claim every bay, oxygen in result { oxygen == inflow(plans, current, plans.size, bay) }

  var landed: List<Size> = List.filled(plans.size, 0)
  for seat, plan in plans {
    invariant landed.sum() == plans[..seat].sum(each => each.made)

    landed[seat] += plan.made - size_of(plan.hint)
    hint = plan.hint else continue
    carried = current.carried(hint)
    landed[hint.to] += hint.bubbles - carried
    landed[current.downstream(hint.to, plans.size)] += carried
  }

  landed
}

pub fn settle(iron: [Size], plans: [Plan], current: Current) -> Layer {
  proved require are_valid(plans, iron.size)
  claim result.bands.size == iron.size
  claim every bay, band in result.bands {
    band.iron == iron[bay]
      and band.plan == plans[bay]
      and band.rusted + band.escaped == inflow(plans, current, plans.size, bay)
  }

  landed = spread(plans, current)
  var bands = List<Band>()
  for bay, oxygen in landed {
    invariant bands.size == bay
    invariant bands.sum(band => band.rusted) + bands.sum(band => band.escaped)
      == landed[..bay].sum()

    rusted = min(oxygen, iron[bay])
    bands.push(Band { iron: iron[bay], plan: plans[bay], rusted, escaped: oxygen - rusted })
  }

  Layer { bands }
}
