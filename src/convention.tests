test "the convention wins every deal for two mats, and for three" {
  set_time_limit(120s)
  sea = each(Sea.all)
  for a in sea.least_iron..=sea.most_iron {
    for b in sea.least_iron..=sea.most_iron {
      expect wins(sea, [a, b], 3)
      for c in sea.least_iron..=sea.most_iron { expect wins(sea, [a, b, c], 3) }
    }
  }
}
