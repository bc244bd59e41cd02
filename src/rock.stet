// Retells a finished sea as layers of banded rock, with the oldest at the bottom.
import unicode
import ./day { Band, Layer }
import ./game { Record }
import ./ledger
import ./prose { bubbles, listed, marked, paragraph }

const column_width = 13
const margin = "        "
const glue = "_"  // Stands for a space where a line mustn't break. No name has one.

const key = """
    Each bay's iron, morning > night.  Rust: ### thick, === middling, --- thin
    ... pale chert   o a hint that was sent there   ^^^ volcanic ash

  """

pub fn retell(record: Record, names: [Text]) -> Text {
  proved require record.is_for(names.size)

  if record.layers.is_empty() { return "\nNot one day passed, so there is no rock.\n" }

  var text = "\nTwo billion years later, somebody splits a rock from {record.sea.title}.\n\n"
  text += cliff(record, names) + "\n" + key + "\nRead from the bottom up, it says:\n"
  for at in 0..record.layers.size { text += story(record, at, names) }
  text + "\n" + account(record)
}

fn cliff(record: Record, names: [Text]) -> Text {
  var rows = List<Text>()
  if record.ending is :won {
    for fizz in ["o   O", "O  o  .", ". o O o ."] {
      rows.push("{margin} {unicode.center(fizz, column_width).repeat(names.size)}".trim_end())
    }
  }

  rows.push("{margin} {"_".repeat(column_width * names.size)}")
  for at, layer in reverse record.layers {
    if not layer.fizzed_together() and layer.bands.any(band => band.fizzed()) {
      ash = layer.bands.map(band => filled(if band.fizzed() { "^" } else { "." }, ""))
      rows.push("{margin}|{ash.join("")}|")
    }

    chert = List.filled_by(names.size, bay => filled(".", "o".repeat(hinted_to(layer, bay))))
    rows.push("{"  day {at + 1}".pad_end(margin.size)}({layer.bands.map(rust).join("")})")
    rows.push("{margin}|{chert.join("")}|")
  }

  labels = names.map(name => unicode.center(name, column_width))
  rows.push("{margin} {labels.join("")}".trim_end())
  rows.join("\n") + "\n"
}

table grain(rusted: Size) -> Str {
  0     => "."
  1..=2 => "-"
  3..=4 => "="
  else  => "#"
}

fn rust(band: Band) -> Text {
  filled(grain(band.rusted), " {band.iron}>{band.iron - band.rusted} ")
}

// One column's width of `stone`, with `fossil` in the middle. The widest is four hints of three.
fn filled(stone: Str, fossil: Str) -> Text {
  room = column_width - fossil.size
  "{stone.repeat(room / 2)}{fossil}{stone.repeat(room - room / 2)}"
}

fn hinted_to(layer: Layer, bay: Int) -> Int {
  layer.bands.sum(band => if band.plan.hint is some(hint) and hint.to == bay {
    hint.bubbles
  } else {
    0
  })
}

fn story(record: Record, at: Int, names: [Text]) -> Text {
  proved require record.is_for(names.size) and 0 <= at < record.layers.size

  layer = record.layers[at]
  current = record.sea.current_on(at + 1)
  var deeds = List<Text>(), carried = 0
  for seat, band in layer.bands {
    var deed = "{marked(names[seat], band.plan.is_wild)} made {band.plan.made}"
    if band.plan.is_wild { deed = deed.replace(" ", glue) }
    if band.plan.hint is some(hint) {
      deed += " and sent {names[hint.to]} {hint.bubbles}"
      carried += current.carried(hint)
    }

    deeds.push(deed)
  }

  var text = "{deeds.join("; ")}."
  if carried > 0 { text += " The current carried {bubbles(carried)} onward." }
  paragraph("  Day {at + 1}: ", text + outburst(record, at, names)).replace(glue, " ")
}

fn outburst(record: Record, at: Int, names: [Text]) -> Text {
  proved require record.is_for(names.size) and 0 <= at < record.layers.size

  layer = record.layers[at]
  if layer.fizzed_together() { return " Then {listed(names)} fizzed into the sky." }

  var text = ""
  for seat, band in layer.bands {
    if not band.fizzed() { continue }

    // A bay that fizzed had no iron left, so all that it had afterward was belched.
    belched = record.iron_after(at, seat)
    text += " The volcano gulped {bubbles(band.escaped)} from {names[seat]}, and belched {belched} iron."
  }

  text
}

fn account(record: Record) -> Text {
  proved require record.layers.size <= record.sea.days

  totals = ledger.of(record.layers)
  paragraph(
    "",
    "Every bubble is accounted for: {totals.made} made = {totals.rusted} turned to rust + "
      + "{totals.gulped} gulped by the volcano + {totals.in_sky} in the sky.",
  )
}
