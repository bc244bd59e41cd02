// The seas, from the easiest to the hardest. Each bay's iron is dealt from its sea's range.
import ./day { Current, Strength }

pub table Sea | title: Str | days: Int | least_iron: Int | most_iron: Int | drift: Strength
    | is_tidal: Bool {
  shallows | "The Warm Shallows"     | 5 | 10 | 18 | 0 | false
  lagoon   | "The Rusty Lagoon"      | 6 | 10 | 24 | 0 | false
  strait   | "The Whispering Strait" | 7 | 10 | 27 | 1 | false
  gyre     | "The Gossiping Gyre"    | 7 | 10 | 30 | 2 | false
  ocean    | "The Moon-Hauled Ocean" | 8 | 10 | 35 | 2 | true
}

pub const most_days = Sea.all.map(sea => sea.days).max() else 0

// Days count from 1. A tide runs backward on the even ones.
pub fn Sea.current_on(self, day_number: Int) -> Current {
  Current { strength: @drift, is_reversed: @is_tidal and day_number % 2 == 0 }
}

// Players count the seas from 1.
pub fn Sea.number(self) -> Int { Int(self) + 1 }

pub fn Sea.numbered(number: Int) -> Sea? { Sea.all.first_where(sea => sea.number() == number) }

// Returns none after the last sea.
pub fn Sea.next(self) -> Sea? { Sea.numbered(@number() + 1) }
