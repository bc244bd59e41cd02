import ./helpers { unwrapped }

const names: List<Text> = ["ann", "bob", "cy", "di", "ed"]

test "each mat toasts a different creature, within 80 columns" (sea: Sea, seed: u64) {
  for mats in 2..=5 {
    text = celebrate(sea, names[..mats], seed)
    words = unwrapped(text)
    expect toasts.count(toast => words.contains(toast)) == mats
    expect text.lines().all(line => line.size < 80)
    for name in names[..mats] { expect text.contains("\n\n{name} ") }
  }
}

test "festivals vary, and only the last sea's has the finale" {
  expect celebrate(:lagoon, names, 1) != celebrate(:lagoon, names, 2)
  sea = each(Sea.all)
  expect unwrapped(celebrate(sea, names, 1)).contains(finale) == (sea == :ocean)
}
