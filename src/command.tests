expect parse("  JOIN Tide-2   Ann ") == :join("tide-2", "ann", none)
expect parse(" \t") == :blank
expect parse("join tidepool abcdefghij") == :join("tidepool", "abcdefghij", none)
expect parse("join tidepool abcdefghijk") fails Misread { .. }
expect parse("join tidepool a\rb c") fails Misread { .. }
expect parse("join tidepool 17") fails Misread { .. }
expect parse("join tide:pool ann") fails Misread { .. }
expect parse("join {"p".repeat(32)} ann") == :join("p".repeat(32), "ann", none)
expect parse("join {"p".repeat(33)} ann") fails Misread { .. }
expect parse("join tidepool") fails Misread { .. }
expect parse("join tidepool ann QwertyUiop") == :join("tidepool", "ann", "qwertyuiop")
expect parse("join tidepool ann 7") == :join("tidepool", "ann", "7")

expect parse("Invite Moss") == :invite("moss")
expect parse("dismiss moss") == :dismiss("moss")

expect parse(each("invite", "invite you", "invite a b", "dismiss", "dismiss 7")) fails Misread {
  ..,
}

expect parse(" Story ") == :act(:story)
expect parse("story 2") fails Misread { .. }

expect parse("start") == :act(:start(none))
expect parse("start 2") == :act(:start(:lagoon))
expect parse(each("start 0", "start 99", "start -1", "start x")) fails Misread { .. }

expect parse("make 0") == :act(:make(0, none))
expect parse("Make 3 send Bob 3") == :act(:make(3, Gift { friend: "bob", bubbles: 3 }))
expect parse("make 5 send 1 to bob") == :act(:make(5, Gift { friend: "bob", bubbles: 1 }))
expect parse(each("make 6", "make -1", "make 99999999999999999999", "make")) fails Misread { .. }
expect parse(each("make 5 send bob 0", "make 5 send bob 4", "send bob 1")) fails Misread { .. }
expect parse("make 2 send bob 3") fails Misread { .. }

test "any bytes are a command or get printable advice" (line: List<u8>) {
  _ = parse(line) catch misread { expect misread.advice.bytes.all(byte => byte is ' '..='~') }
}
