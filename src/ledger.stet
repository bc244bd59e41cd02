// The account of every bubble in a sea.
import ./day { Layer, max_mats, max_oxygen }
import ./sea { most_days }

pub data Ledger { made: Int = 0, rusted: Int = 0, gulped: Int = 0, in_sky: Int = 0 }

pub fn of(layers: [Layer]) -> Ledger {
  proved require layers.size <= most_days
  claim never panics
  claim result.made == result.rusted + result.gulped + result.in_sky
  claim result.made == layers.sum(layer => layer.bands.sum(band => band.plan.made))
  claim result.rusted == layers.sum(layer => layer.bands.sum(band => band.rusted))

  // Oxygen only reaches the sky on a day when every bay fizzes, and then the volcano gets none.
  claim result.in_sky == layers.sum(layer => if layer.fizzed_together() {
    layer.bands.sum(band => band.escaped)
  } else {
    0
  })

  var ledger = Ledger {}
  for at, layer in layers {
    invariant 0 <= ledger.made <= at * max_mats * max_oxygen
    invariant ledger.rusted >= 0 and ledger.gulped >= 0 and ledger.in_sky >= 0
    invariant ledger.made == ledger.rusted + ledger.gulped + ledger.in_sky

    ledger.made += layer.bands.sum(band => band.plan.made)
    ledger.rusted += layer.bands.sum(band => band.rusted)
    escaped = layer.bands.sum(band => band.escaped)
    if layer.fizzed_together() { ledger.in_sky += escaped } else { ledger.gulped += escaped }
  }

  ledger
}
