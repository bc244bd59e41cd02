import ./day { Hint, Plan }
import ./game { Game }

fn Game.retold(self, names: [Text]) -> Text {
  retell(@record() else panic("the sea is over"), names)
}

fn eventful_game() -> Text {
  var played = Game.new(:strait, [10, 19])
  played.dusk([Plan { made: 5, hint: Hint { to: 1, bubbles: 3 } }, Plan { made: 5 }], [3, 3])
  played.dusk([Plan { made: 5 }, Plan { made: 2, hint: Hint { to: 0, bubbles: 1 } }], [3, 3])
  played.dusk([Plan { made: 4 }, Plan { made: 5 }], [6, 3])
  played.dusk([Plan { made: 2 }, Plan { made: 4 }], [3, 3])
  played.dusk([Plan { made: 5 }, Plan { made: 5 }], [3, 3])
  played.retold(["ann", "bob"])
}

test "the widest layer still fits in 80 columns" {
  var played = Game.new(:ocean, [10, 35, 35, 35, 35])
  gift = Plan { made: 5, hint: Hint { to: 0, bubbles: 3 } }
  for _ in 0..2 {
    played.dusk([Plan { made: 5 }, gift, gift, gift, gift], [9, 9, 9, 9, 9])
  }

  played.call_off()

  text = played.retold(["a", "b", "c", "d", "e"].map(letter => letter.repeat(10)))
  expect text.contains("|oooooooooooo.....")
  for line in text.lines() { expect line.size < 80 }
}

test "a sea that's called off at once leaves no rock" {
  var played = Game.new(:shallows, [10, 10])
  played.call_off()
  expect played.retold(["ann", "bob"]) == "\nNot one day passed, so there is no rock.\n"
}

test "the rock retells each day, and accounts for every bubble" {
  expect eventful_game() == """

    Two billion years later, somebody splits a rock from The Whispering Strait.

                 o   O        o   O
                O  o  .      O  o  .
               . o O o .    . o O o .
             __________________________
      day 5 (==== 4>0 ====---- 2>0 ----)
            |..........................|
      day 4 (---- 6>4 ----==== 6>2 ====)
            |..........................|
            |^^^^^^^^^^^^^.............|
      day 3 (---- 1>0 ----### 11>6 ####)
            |..........................|
      day 2 (#### 7>1 ####--- 12>11 ---)
            |......o...................|
      day 1 (=== 10>7 ====### 19>12 ###)
            |..................ooo.....|
                  ann          bob

      Each bay's iron, morning > night.  Rust: ### thick, === middling, --- thin
      ... pale chert   o a hint that was sent there   ^^^ volcanic ash

    Read from the bottom up, it says:
      Day 1: ann made 5 and sent bob 3; bob made 5. The current carried 1 bubble
             onward.
      Day 2: ann made 5; bob made 2 and sent ann 1.
      Day 3: ann made 4; bob made 5. The volcano gulped 3 bubbles from ann, and
             belched 6 iron.
      Day 4: ann made 2; bob made 4.
      Day 5: ann made 5; bob made 5. Then ann and bob fizzed into the sky.

    Every bubble is accounted for: 42 made = 35 turned to rust + 3 gulped by the
    volcano + 4 in the sky.

    """
}
