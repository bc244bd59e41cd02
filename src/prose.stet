// Small helpers for writing English.
import unicode/wrapping

const line_width = 78

// "ann", "ann and bob", or "ann, bob and cy".
pub fn listed(words: [Text]) -> Text {
  last = words.last() else return "nobody"
  if words.size == 1 { last } else { "{words[..words.size - 1].join(", ")} and {last}" }
}

expect listed(["ann"]) == "ann"
expect listed(["ann", "bob", "cy"]) == "ann, bob and cy"

pub fn bubbles(count: Int) -> Text { count.with_noun("bubble", "bubbles") }

pub fn marked(name: Str, is_wild: Bool) -> Text {
  if is_wild { "{name} (wild)" } else { name }
}

// Wraps `text` after `label`, and indents the later lines to match.
pub fn paragraph(label: Str, text: Str) -> Text {
  rows = wrapping.at_spaces(text, F64(line_width - label.size), word => F64(word.size))
  "{label}{rows.join("\n" + " ".repeat(label.size))}\n"
}
