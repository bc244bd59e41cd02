// Asking for the story.
import tasks
import server/scenarios
import ../main { five_names, gather, receive, send, with_server }

const no_story = "There is no story yet.\n"

test "story needs a party, and has nothing to tell before a dusk" with scenarios {
  with_server(() => {
    _ = receive("ann")
    expect send("ann", "story") == "First join a party, as in: join tidepool ann\n"
    gather("pool", ["ann"])
    expect send("ann", "story") == no_story
    for line in ["invite moss", "start"] { _ = send("ann", line) }
    expect send("ann", "story") == no_story
  })
}

test "the story leaves out today, and asking for it tells nobody and changes no plan"
    with scenarios {
  with_server(() => {
    gather("pool", ["ann", "bob"])
    for line in ["start", "make 3 send bob 1"] { _ = send("ann", line) }
    for line in ["make 5 send ann 3", "make 4"] { _ = send("bob", line) }
    _ = receive("ann")

    story = """
      The story of The Warm Shallows:
        Day 1: ann made 3 and sent bob 1; bob made 5 and sent ann 3.

      """
    expect send("ann", "story") == story and receive("bob") == ""
    expect send("bob", "story") == story and receive("ann") == ""
    expect send("bob", "look").ends_with("You will make 4 oxygen. Waiting for ann.\n")
    expect send("ann", "make 0").contains("Dusk falls on day 2.")
  })
}

test "a story that's asked for as dusk falls has just the days whose dusk came before it"
    with scenarios {
  with_server(() => {
    gather("pool", five_names)
    _ = send("ann", "start")
    replies = simulate(only: [], () => tasks.map(five_names, name => send(name, "make 1\nstory")))
    for seat, name in five_names {
      (before, after) = (replies[seat] + receive(name)).cut_text("Dusk falls on day 1.")
      expect before.contains(no_story)
        != (after else panic("no dusk")).contains("  Day 1: ann made 1;")
      expect not before.contains("Day 1: ") and not (after else "").contains(no_story)
    }
  })
}

test "a party's story is its own, and is forgotten with it" with scenarios {
  with_server(() => {
    gather("pool", ["ann"])
    for line in ["invite moss", "start", "make 1", "stop"] { _ = send("ann", line) }
    expect send("ann", "story").starts_with("The story of The Warm Shallows:\n  Day 1: ann made 1;")
    gather("reef", ["zed"])
    expect send("zed", "story") == no_story

    _ = send("ann", "quit")
    gather("pool", ["bob"])
    expect send("bob", "story") == no_story
  })
}
