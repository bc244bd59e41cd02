// A player who does just what `custom` says, going only by the text that they've been sent. This is
// the plain version of the custom, and shares no code with it.

fn number_after(text: Str, marker: Str) -> Int? {
  (try (try text.cut_text(marker).1).words().first()).trim_chars(ascii_set(".:")).to_int()
}

// The cells in one row of the custom's table.
fn row(custom: Str, label: Str) -> List<Text> {
  rest = custom.cut_text("\n  {label}").1 else panic("no row for {label}")
  rest.cut('\n').0.words().map(word => Text(word))
}

fn numbers(custom: Str, label: Str) -> List<Int> {
  row(custom, label).map(cell => cell.to_int() else panic("{cell} is no number"))
}

// The rows of bays in the latest showing of one day's morning.
fn bays(seen: Str, day: Int) -> List<Text> {
  shown = seen.split_text("--- Day {day} of").list()
  if shown.size < 2 { panic("day {day} wasn't shown in: {seen}") }
  rows = shown[shown.size - 1].cut_text("Make 0 to 5").0.lines()
  rows.filter(line => line.starts_with("  ")).map(line => Text(line.replace("(wild)", "").trim()))
}

fn hint_from(guide: Str, seen: Str, day: Int) -> Int {
  evening = seen.cut_text("Dusk falls on day {day}.").1 else panic("dusk {day} wasn't shown")
  number_after(evening.cut_text("--- Day").0, " {guide} sends YOU") else 1
}

// The line to type today. `seen` is all that the player has read of this sea.
pub fn next_line(custom: Str, seen: Str) -> Text {
  latest = seen.split_text("--- Day").last() else ""
  today = number_after("Day{latest}", "Day") else panic("no morning in: {seen}")
  ring = bays(seen, 1)
  me = ring.find_where(bay => bay.contains("??")) else panic("no ?? in: {seen}")
  (pupil, iron_shown) = ring[(me + 1) % ring.size].cut(' ')
  guide = ring[(me + ring.size - 1) % ring.size].cut(' ').0
  (firsts, seconds) = (numbers(custom, "First hint"), numbers(custom, "Second hint"))

  if today <= 2 {
    iron = number_after(":{iron_shown else ""}", ":") else panic("no iron for {pupil}")
    column = row(custom, "Iron on day 1").find_where(cell => {
      (least, most) = cell.cut('-')
      least.to_int() is some(low)
        and (most else least).to_int() is some(high)
        and low <= iron <= high
    }) else panic("no column for {iron}")

    hint = if today == 1 { firsts[column] } else { seconds[column] }
    more = number_after(custom, "hint, and make") else panic("no amount to make")
    return "make {hint + more} send {pupil} {hint}"
  }

  if custom.contains("\nDay {today}: Make 5, with no hint.") { return "make 5" }
  if today > (number_after(custom, "\nDays 3 to") else 0) { panic("no rule for day {today}") }

  targets = numbers(custom, "Target")
  var target = targets[targets.size - 1]
  for column, each in targets {
    if firsts[column] == hint_from(guide, seen, 1)
        and seconds[column] == hint_from(guide, seen, 2) {
      target = each
    }
  }

  own_bay = bays(seen, today)[me]
  if own_bay.contains("refilled") {
    target = number_after(custom, "refilled, your target is") else panic("no rule for a refill")
  }

  swallowed = number_after(own_bay, "has swallowed") else panic("nothing swallowed")
  "make {(target - swallowed).clamp(0, 5)}"
}
