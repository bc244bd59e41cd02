// How a player learns the game: `help`, `custom` and the opening of a sea.
import server/scenarios { wait }
import ../main { gather, receive, send, stand_in_warning, win_by_cheating, with_server }

test "help has the commands for wild mats, keys and the story" with scenarios {
  with_server(() => {
    help = send("ann", "help")
    for usage in [
      "invite moss",
      "dismiss moss",
      "dismiss bob",
      "custom",
      "join PARTY NAME KEY",
      "story",
    ] {
      expect help.contains("\n  {usage}  ")
    }
  })
}

test "help warns how a stand-in reads hints, and so does a dismissal" with scenarios {
  with_server(() => {
    expect send("ann", "help").contains(stand_in_warning)
    gather("pool", ["ann", "bob"])
    _ = send("ann", "start")
    wait(2m)
    _ = send("ann", "dismiss bob")
    expect receive("bob").contains("and a wild mat stands in.\n{stand_in_warning}To get your seat")
  })
}

test "custom has the numbers for the sea being played, or else the next one" with scenarios {
  with_server(() => {
    expect send("ann", "custom").ends_with("First join a party, as in: join tidepool ann\n")
    gather("pool", ["ann", "bob"])
    expect send("ann", "custom").starts_with("THE CUSTOM, with the numbers for sea 1,")
    expect receive("bob") == ""

    _ = send("ann", "start 5")
    expect send("ann", "custom").starts_with("THE CUSTOM, with the numbers for sea 5,")
    _ = send("ann", "stop")
    _ = send("ann", "start 1")
    _ = win_by_cheating(["ann", "bob"], 5)
    expect send("ann", "custom").starts_with("THE CUSTOM, with the numbers for sea 2,")
  })
}

test "a later sea's opening says to ask for its own numbers" with scenarios {
  with_server(() => {
    gather("pool", ["ann"])
    _ = send("ann", "invite moss")
    expect send("ann", "start 3").starts_with("""

      === Sea 3: The Whispering Strait ===
      Each bay holds 10 to 27 iron. You have 7 days to bubble over together.
      This sea has a gentle current, which carries up to 1 bubble of each hint
      on to the next bay. One bubble always stays where it was sent.
      If you play by the custom, type custom for this sea's numbers.

      --- Day 1 of 7 ---
      """)
  })
}
