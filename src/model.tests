// Compares whole games with a plain version, which follows the oxygen one bubble at a time.
import ./day { Bubbles, Hint, Oxygen, Plan }
import ./game { Game }
import ./ledger
import ./sea { Sea }

type Mats = Int where 2 <= it <= 5

// Any of these makes a legal move. `pace` is the most that the mat keeps in its own bay.
data Whim { pace: Oxygen, bubbles: Bubbles?, friend: u8, belch: u8 }

fn plan_for(whim: Whim, seat: Int, mats: Int) -> Plan {
  bubbles = whim.bubbles else return Plan { made: whim.pace }
  to = (seat + 1 + whim.friend % (mats - 1)) % mats
  Plan { made: min(5, whim.pace + bubbles), hint: Hint { to, bubbles } }
}

// The bay in which each bubble lands.
pub fn landings(sea: Sea, day_number: Int, plans: [Plan]) -> List<Int> {
  step = if sea == :ocean and day_number % 2 == 0 { -1 } else { 1 }
  var bays = List<Int>()
  for seat, plan in plans {
    for bubble in 0..plan.made {
      if plan.hint is some(hint) and bubble < hint.bubbles {
        is_carried = 1 <= bubble <= sea.drift
        bays.push(if is_carried { (hint.to + step).floor_mod(plans.size) } else { hint.to })
      } else {
        bays.push(seat)
      }
    }
  }

  bays
}

test "a game agrees with the plain version" (
  sea: Sea,
  mats: Mats,
  deal: [u8; 5],
  whims: [[Whim; 5]; 8],
) {
  dealt: List<Size> =
    List.filled_by(mats, seat => sea.least_iron + deal[seat] % (sea.most_iron - sea.least_iron + 1))
  var played = Game.new(sea, dealt), iron = copy dealt, totals = ledger.Ledger {}, has_won = false
  for day_number in 1..=sea.days {
    today = whims[day_number - 1]
    plans = List.filled_by(mats, seat => plan_for(today[seat], seat, mats))
    belches: List<game.Belch> = List.filled_by(mats, seat => 3 + today[seat].belch % 8)
    expect played.record() is none
    played.dusk(plans, belches)

    var escaped = List<Int>()
    for bay in landings(sea, day_number, plans) {
      totals.made += 1
      if iron[bay] == 0 {
        escaped.push(bay)
      } else {
        iron[bay] -= 1
        totals.rusted += 1
      }
    }

    has_won = Set.of(escaped).size == mats
    if has_won {
      totals.in_sky += escaped.size
      break
    }

    totals.gulped += escaped.size
    for bay in escaped { iron[bay] = belches[bay] }
    for seat in 0..mats {
      expect played.view((seat + 1) % mats).iron[seat] == iron[seat]
    }
  }

  record = played.record() else panic("the sea should be over")
  expect record.ending == if has_won { :won } else { :out_of_days }
  expect record.iron_left == iron
  expect ledger.of(record.layers) == totals
}
