// Retells a finished sea as layers of banded rock, with the oldest at the bottom. A sea's story is
// the same paragraphs, without the drawing.
import unicode
import ./day { Band, Layer }
import ./game { Deed, Outburst, Record, Story }
import ./ledger
import ./prose { bubbles, listed, marked, paragraph }

const column_width = 13
const margin = "        "
const glue = "_"  // Stands for a space where a line mustn't break. No name has one.

const key = """
    Each bay's iron, morning > night.  Rust: ### thick, === middling, --- thin
    ... pale chert   o a hint that was sent there   ^^^ volcanic ash

  """

pub const no_story = "There is no story yet.\n"

pub fn tell_story(story: Story, names: [Text]) -> Text {
  proved require story.is_for(names.size)

  if story.days.is_empty() { return no_story }
  "The story of {story.sea.title}:\n" + paragraphs(story, names)
}

pub fn retell(record: Record, names: [Text]) -> Text {
  proved require record.is_for(names.size)

  if record.layers.is_empty() { return "\nNot one day passed, so there is no rock.\n" }

  var text = "\nTwo billion years later, somebody splits a rock from {record.sea.title}.\n\n"
  text += cliff(record, names) + "\n" + key + "\nRead from the bottom up, it says:\n"
  text + paragraphs(record.story(), names) + "\n" + account(record)
}

fn cliff(record: Record, names: [Text]) -> Text {
  var rows = List<Text>()
  if record.ending is :won {
    for fizz in ["o   O", "O  o  .", ". o O o ."] {
      rows.push("{margin} {unicode.center(fizz, column_width).repeat(names.size)}".trim_end())
    }
  }

  rows.push("{margin} {"_".repeat(column_width * names.size)}")
  for at, layer in reverse record.layers {
    if not layer.fizzed_together() and layer.bands.any(band => band.fizzed()) {
      ash = layer.bands.map(band => filled(if band.fizzed() { "^" } else { "." }, ""))
      rows.push("{margin}|{ash.join("")}|")
    }

    chert = List.filled_by(names.size, bay => filled(".", "o".repeat(hinted_to(layer, bay))))
    rows.push("{"  day {at + 1}".pad_end(margin.size)}({layer.bands.map(rust).join("")})")
    rows.push("{margin}|{chert.join("")}|")
  }

  labels = names.map(name => unicode.center(name, column_width))
  rows.push("{margin} {labels.join("")}".trim_end())
  rows.join("\n") + "\n"
}

table grain(rusted: Size) -> Str {
  0     => "."
  1..=2 => "-"
  3..=4 => "="
  else  => "#"
}

fn rust(band: Band) -> Text {
  filled(grain(band.rusted), " {band.iron}>{band.iron - band.rusted} ")
}

// One column's width of `stone`, with `fossil` in the middle. The widest is four hints of three.
fn filled(stone: Str, fossil: Str) -> Text {
  room = column_width - fossil.size
  "{stone.repeat(room / 2)}{fossil}{stone.repeat(room - room / 2)}"
}

fn hinted_to(layer: Layer, bay: Int) -> Int {
  layer.bands.sum(band => if band.plan.hint is some(hint) and hint.to == bay {
    hint.bubbles
  } else {
    0
  })
}

fn paragraphs(story: Story, names: [Text]) -> Text {
  proved require story.is_for(names.size)

  var text = ""
  for at in 0..story.days.size { text += day_paragraph(story, at, names) }
  text
}

fn day_paragraph(story: Story, at: Int, names: [Text]) -> Text {
  proved require story.is_for(names.size) and 0 <= at < story.days.size

  deeds = story.days[at]
  current = story.sea.current_on(at + 1)
  var clauses = List<Text>(), carried = 0
  for seat, Deed { plan, .. } in deeds {
    var clause = "{marked(names[seat], plan.is_wild)} made {plan.made}"
    if plan.is_wild { clause = clause.replace(" ", glue) }
    if plan.hint is some(hint) {
      clause += " and sent {names[hint.to]} {hint.bubbles}"
      carried += current.carried(hint)
    }

    clauses.push(clause)
  }

  var text = "{clauses.join("; ")}."
  if carried > 0 { text += " The current carried {bubbles(carried)} onward." }
  paragraph("  Day {at + 1}: ", text + fizzing(deeds, names)).replace(glue, " ")
}

fn fizzing(deeds: [Deed], names: [Text]) -> Text {
  proved require deeds.size == names.size

  if deeds.all(deed => deed.fizzed) { return " Then {listed(names)} fizzed into the sky." }

  var text = ""
  for seat, deed in deeds {
    if not deed.fizzed { continue }

    text += match deed.outburst {
      some(Outburst { gulped, belched }) =>
        " The volcano gulped {bubbles(gulped)} from {names[seat]}, and belched {belched} iron."
      none => " The volcano gulped oxygen from {names[seat]}, and belched fresh iron."
    }
  }

  text
}

fn account(record: Record) -> Text {
  proved require record.layers.size <= record.sea.days

  totals = ledger.of(record.layers)
  paragraph(
    "",
    "Every bubble is accounted for: {totals.made} made = {totals.rusted} turned to rust + "
      + "{totals.gulped} gulped by the volcano + {totals.in_sky} in the sky.",
  )
}
