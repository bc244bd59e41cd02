expect parse("  JOIN Tide-2   Ann ") == :join("tide-2", "ann")
expect parse(" \t") == :blank
expect parse("join tidepool abcdefghij") == :join("tidepool", "abcdefghij")
expect parse("join tidepool abcdefghijk") fails Misread { .. }
expect parse("join tidepool a\rb c") fails Misread { .. }
expect parse("join tidepool 17") fails Misread { .. }
expect parse("join tide:pool ann") fails Misread { .. }
expect parse("join tidepool") fails Misread { .. }

test "any bytes are a command or get printable advice" (line: List<u8>) {
  _ = parse(line) catch misread { expect misread.advice.bytes.all(byte => byte is ' '..='~') }
}
