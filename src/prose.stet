// Small helpers for writing English.

// "ann", "ann and bob", or "ann, bob and cy".
pub fn listed(words: [Text]) -> Text {
  last = words.last() else return "nobody"
  if words.size == 1 { last } else { "{words[..words.size - 1].join(", ")} and {last}" }
}

expect listed(["ann"]) == "ann"
expect listed(["ann", "bob", "cy"]) == "ann, bob and cy"

pub fn bubbles(count: Int) -> Text { count.with_noun("bubble", "bubbles") }
