// The seas, from the easiest to the hardest. Each bay's iron is dealt from its sea's range.

pub table Sea | title: Str          | days: Int | least_iron: Int | most_iron: Int {
  shallows    | "The Warm Shallows" | 5         | 10              | 18
  lagoon      | "The Rusty Lagoon"  | 6         | 10              | 24
}

// Players count the seas from 1.
pub fn Sea.number(self) -> Int { Int(self) + 1 }

pub fn Sea.numbered(number: Int) -> Sea? { Sea.all.first_where(sea => sea.number() == number) }

// Returns none after the last sea.
pub fn Sea.next(self) -> Sea? { Sea.numbered(@number() + 1) }
