test "each quest has longer words and brisker hens than the one before" {
  for (easier, harder) in [(Quest.troll, Quest.wizard), (Quest.wizard, Quest.dragon)] {
    expect easier.shortest < harder.shortest and easier.longest < harder.longest
    expect easier.crossing_ms > harder.crossing_ms
    expect easier.heroic_words().all(word => not harder.heroic_words().has(word))
  }
}
