// The custom that wild mats follow. convention.stet proves that it wins.
//
// Split the sea's range of iron into at most nine steps. On the first two days, each mat tells the
// next one its step, as two hints from 1 to 3. Then it rusts all the iron that it's sure to have,
// and on the last day it makes all that it can.
import ./day { Bubbles, Hint, Plan, max_oxygen }
import ./diary { Diary }
import ./game { View, least_belch }
import ./sea { Sea }

const talking_days = 2

// What a mat keeps while it's talking. With a hint of 3 on top, two such days rust at most 10 iron,
// which every bay has.
const kept_while_talking = 2

type Step = Int where 0 <= it < 9

fn step_size(sea: Sea) -> Int { (sea.most_iron - sea.least_iron) / 9 + 1 }

fn step_of(sea: Sea, iron: Int) -> Step {
  proved require sea.least_iron <= iron <= sea.most_iron

  (iron - sea.least_iron) / step_size(sea)
}

fn last_step(sea: Sea) -> Step { step_of(sea, sea.most_iron) }

fn least_in(sea: Sea, step: Step) -> Int { sea.least_iron + step * step_size(sea) }

fn first_hint(step: Step) -> Bubbles { step / 3 + 1 }

fn second_hint(step: Step) -> Bubbles { step % 3 + 1 }

// A mat is given only its own diary.
pub fn choose(diary: Diary) -> Plan {
  claim never panics

  // Whatever anyone has done, the plan is legal, and the last day's is for the party.
  claim if result.hint is some(hint) { hint.to < diary.mats() and hint.to != diary.seat() }
  claim if diary.views.size == diary.today().sea.days { result == Plan { made: 5 } }

  today = diary.today()
  if today.days_played < talking_days {
    pupil = if diary.seat() == diary.mats() - 1 { 0 } else { diary.seat() + 1 }
    dealt = diary.views[0].iron[pupil] else panic("a friend's iron is shown")
    step = step_of(today.sea, dealt)
    bubbles = if today.days_played == 0 { first_hint(step) } else { second_hint(step) }
    return Plan { made: kept_while_talking + bubbles, hint: Hint { to: pupil, bubbles } }
  }

  if today.days_played == today.sea.days - 1 { return Plan { made: max_oxygen } }

  Plan { made: (target(diary) - today.soaked).clamp(0, max_oxygen) }
}

// The iron that a mat is sure that its bay was given.
fn target(diary: Diary) -> Int {
  proved require diary.views.size > talking_days

  today = diary.today()
  if today.was_refilled { return least_belch }

  // People may send any hints, and some pairs are past the last step.
  step = 3 * (heard(diary.views[1]) - 1) + heard(diary.views[2]) - 1
  least_in(today.sea, min(step, last_step(today.sea)))
}

// Yesterday's hint from the mat before this one. With none, it assumes the least, so as not to
// fizz.
fn heard(view: View) -> Bubbles {
  proved require view.seat < view.yesterday.size

  guide = if view.seat == 0 { view.yesterday.size - 1 } else { view.seat - 1 }
  if view.yesterday[guide].hint is some(hint) and hint.to == view.seat { hint.bubbles } else { 1 }
}

// The same rules, in words for a newcomer.
pub fn explain(sea: Sea) -> Text {
  claim never panics

  var irons = "", first_hints = "", second_hints = "", targets = ""
  for step in 0..=last_step(sea) {
    least = least_in(sea, step)
    most = min(least + step_size(sea) - 1, sea.most_iron)
    irons += cell(if least == most { "{least}" } else { "{least}-{most}" })
    first_hints += cell("{first_hint(step)}")
    second_hints += cell("{second_hint(step)}")
    targets += cell("{least}")
  }

  """
    THE CUSTOM, with the numbers for sea {sea.number()}, {sea.title}
    Wild mats always play like this. If everyone does, you win. Each morning lists
    the mats in a ring, so the top one comes after the bottom one. Your PUPIL is the
    mat listed just after you, and your GUIDE is the one just before you.

      Iron on day 1{irons}
      First hint   {first_hints}
      Second hint  {second_hints}
      Target       {targets}

    Day 1: Find your pupil's iron in the top row, and remember that column. Send
      your pupil its first hint, and make {kept_while_talking} more than you send. So to send bob a
      hint of 3, type: make {kept_while_talking + 3} send bob 3
    Day 2: Send your pupil that same column's second hint, and again make {kept_while_talking} more
      than you send.
    Days 3 to {sea.days - 1}: Send no hints. Find the column with the two hints that your guide
      sent YOU on days 1 and 2, and ignore what any current took. From its target,
      subtract what your bay has swallowed, which each morning shows by your ??.
      Make that much, but at most {max_oxygen} and at least 0. If that's 4, type: make 4
    Day {sea.days}: Make {max_oxygen}, with no hint.

    If someone strays: a missing hint counts as 1, and hints that fit no column mean
    the last column. Once your bay has been refilled, your target is {least_belch}.

    """
}

fn cell(text: Str) -> Text { text.pad_start(7) }
