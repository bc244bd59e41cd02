test "a player who stops reading is cut off, and the others aren't" {
  var party = Party.new()
  party.join("ann")
  party.join("bob")
  for _ in 0..2000 {
    party.join("cy")
    party.leave("cy")
    expect not party.take_outbox("bob").is_last
  }

  outbox = party.take_outbox("ann")
  expect outbox.is_last and outbox.text.ends_with("the tide took you.\n")
  expect outbox.text.size < max_outbox_size + 100
}
