// What a player reads during play. It's all worked out from their View, so it can't give away
// their iron.
import ./command { max_name_size }
import ./day { Current, Plan, max_oxygen }
import ./diary { Diary }
import ./game { View, least_belch, most_belch }
import ./prose { bubbles, listed, marked }
import ./sea { Sea }

pub fn chart(next: Sea) -> Text {
  var text = ""
  for each in Sea.all {
    text.add("  {each.number()}  {each.title.pad_end(22)} {each.days} days, ")
    text.add("{each.least_iron} to {each.most_iron} iron, {waters(each)}\n")
  }

  text + "Type start for sea {next.number()}, or start and a number for another.\n"
}

fn waters(sea: Sea) -> Str {
  if sea.is_tidal { return "a turning tide" }
  match sea.drift {
    0 => "still water"
    1 => "a gentle current"
    else => "a strong current"
  }
}

pub fn roll_call(names: [Text], are_wild: [Bool]) -> Text {
  proved require are_wild.size == names.size

  "Here: {labels(names, are_wild).join(", ")}."
}

fn labels(names: [Text], are_wild: [Bool]) -> List<Text> {
  proved require are_wild.size == names.size

  List.filled_by(names.size, seat => marked(names[seat], are_wild[seat]))
}

pub fn arrival(sea: Sea) -> Text {
  var text = """

    === Sea {sea.number()}: {sea.title} ===
    Each bay holds {sea.least_iron} to {sea.most_iron} iron. You have {sea.days} days to bubble over together.

    """

  if sea.drift > 0 {
    text += "This sea has {waters(sea)}, which carries up to {bubbles(sea.drift)} of each hint\n"
      + "on to the next bay. One bubble always stays where it was sent.\n"
  }

  text + "If you play by the custom, type custom for this sea's numbers.\n"
}

pub fn morning(view: View, names: [Text], are_wild: [Bool]) -> Text {
  proved require view.is_for(names.size) and are_wild.size == names.size
  claim never panics

  today = view.days_played + 1
  last_chance = if today == view.sea.days { ", the last" } else { "" }
  var text = "\n--- Day {today} of {view.sea.days}{last_chance} ---\n"
  mats = labels(names, are_wild)
  var width = max_name_size
  for label in mats { width = max(width, label.size) }
  for seat, iron in view.iron {
    gauge = match iron {
      some(amount) => "{"{amount}".pad_start(2)} {"#".repeat(amount)}".trim_end()
      none => "?? {own_bay(view)}"
    }

    text.add("  {mats[seat].pad_end(width)} {gauge}\n")
  }

  current = view.sea.current_on(today)
  if current.strength > 0 { text.add("The current runs {course(current, names)}.\n") }

  friend = names[(view.seat + 1) % names.size]
  text + "Make 0 to {max_oxygen} oxygen, as in: make 4, or with a hint: make 4 send {friend} 2\n"
}

// What a person reads on coming back at sea.
pub fn catch_up(diary: Diary, own_plan: Plan?, has_chosen: [Bool], names: [Text]) -> Text {
  proved require diary.mats() == names.size and has_chosen.size == names.size
  proved require if own_plan?.hint is some(sent) { sent.to < names.size }

  text = recap(diary, names) + progress(own_plan, has_chosen, names)
  if own_plan is none { text } else { text + "That stands unless you change it before dusk.\n" }
}

// The whole sea so far, as one seat saw it.
fn recap(diary: Diary, names: [Text]) -> Text {
  proved require diary.mats() == names.size
  claim never panics

  var text = arrival(diary.today().sea)
  for at, view in diary.views {
    if at > 0 { text += dusk(view, names) }
    text += morning(view, names, diary.wild_marks[at])
  }

  text
}

fn course(current: Current, names: [Text]) -> Text {
  proved require names.size > 0

  var text = copy names[0], bay = 0
  for _ in names {
    bay = current.downstream(bay, names.size)
    text.add(" > {names[bay]}")
  }

  text
}

// Tells a player of their own plan, and who has yet to choose one.
pub fn progress(own_plan: Plan?, has_chosen: [Bool], names: [Text]) -> Text {
  proved require has_chosen.size == names.size
  proved require if own_plan?.hint is some(sent) { sent.to < names.size }
  claim never panics

  plan = own_plan else return ""
  hint = match plan.hint {
    some(sent) => ", and send {sent.bubbles} of it to {names[sent.to]}"
    none => ""
  }

  var undecided = List<Text>()
  for seat, name in names {
    if not has_chosen[seat] { undecided.push(name) }
  }

  waiting = if undecided.is_empty() { "" } else { " Waiting for {listed(undecided)}." }
  "You will make {plan.made} oxygen{hint}.{waiting}\n"
}

// Names a mat from the viewer's side.
fn called(view: View, names: [Text], seat: Int) -> Text {
  proved require 0 <= seat < names.size

  if seat == view.seat { "YOU" } else { names[seat] }
}

// This only does the sums that the player could do on paper.
fn own_bay(view: View) -> Text {
  source = if view.was_refilled {
    "was refilled with {least_belch} to {most_belch(view.sea)}"
  } else {
    "began with {view.sea.least_iron} to {view.sea.most_iron}"
  }

  "(your bay {source}, and has swallowed {view.soaked} since)"
}

pub fn dusk(view: View, names: [Text]) -> Text {
  proved require view.is_for(names.size)
  claim never panics

  var text = "\nDusk falls on day {view.days_played}.\n"
  current = view.sea.current_on(view.days_played)
  for seat, sighting in view.yesterday {
    hint = sighting.hint else continue
    sender = if seat == view.seat { "You send" } else { "{names[seat]} sends" }
    receiver = called(view, names, hint.to)
    text.add("  {"o".repeat(hint.bubbles).pad_end(3)} {sender} {receiver} {bubbles(hint.bubbles)}.")

    carried = current.carried(hint)
    onward = called(view, names, current.downstream(hint.to, names.size))
    text.add(if carried > 0 { " The current takes {carried} on to {onward}.\n" } else { "\n" })
  }

  if view.yesterday.all(sighting => sighting.hint is none) { text.add("  Nobody says a bubble.\n") }

  text + fizzing(view, names)
}

fn fizzing(view: View, names: [Text]) -> Text {
  proved require view.is_for(names.size)

  var fizzers = List<Text>()
  for seat, sighting in view.yesterday {
    if sighting.fizzed { fizzers.push(called(view, names, seat)) }
  }

  if fizzers.is_empty() { return "" }
  if fizzers.size == names.size { return "  Every bay bubbles over at once!\n" }

  (company, bays) = if fizzers.size == 1 {
    ("alone", "that bay")
  } else {
    ("without the rest", "each of their bays")
  }

  "  Pffft! {listed(fizzers)} fizzed {company}.\n"
    + "  The volcano gulps it, and belches {least_belch} to {most_belch(view.sea)} fresh iron into {bays}.\n"
}
