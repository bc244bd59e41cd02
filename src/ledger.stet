// The account of every bubble in a sea.
import ./day { Layer }

pub data Ledger { made: Int = 0, rusted: Int = 0, gulped: Int = 0, in_sky: Int = 0 }

pub fn of(layers: [Layer]) -> Ledger {
  claim result.made == result.rusted + result.gulped + result.in_sky
  claim result.made == layers.sum(layer => layer.bands.sum(band => band.plan.made))
  claim result.rusted == layers.sum(layer => layer.bands.sum(band => band.rusted))

  // Oxygen only reaches the sky on a day when every bay fizzes, and then the volcano gets none.
  claim result.in_sky == layers.sum(layer => if layer.fizzed_together() {
    layer.bands.sum(band => band.escaped)
  } else {
    0
  })

  var ledger = Ledger {}
  for layer in layers {
    ledger.made += layer.bands.sum(band => band.plan.made)
    ledger.rusted += layer.bands.sum(band => band.rusted)
    escaped = layer.bands.sum(band => band.escaped)
    if layer.fizzed_together() { ledger.in_sky += escaped } else { ledger.gulped += escaped }
  }

  ledger
}
