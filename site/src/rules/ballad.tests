import ./day { magnanimous_day, play }
import ./quests { Quest }
import ./villagers { Villager }

fn lines(day: Day) -> List<Text> {
  compose(day).map(couplet => "{couplet.depth} {couplet.first} / {couplet.second}")
}

test "the ballad tells of each digression in order, and of the way back" {
  var day = magnanimous_day()
  play(edit day, "mag(goos(scone)ze)", ["goose", "scone"])
  expect day.ask_bard()
  play(edit day, "nanimous")
  expect lines(day) == [
    "0 Come hear how our hero rode out with the sun, / with a word for the Troll. And only the one.",
    "1 “mag—” said our hero, and meant to go on, / but the miller’s hen Goose had upped and was gone.",
    "2 At “goos—” came a squawk and a flurry, and then / along hurtled Scone, the vicar’s best hen.",
    "0 So home went Scone and Goose, in feathered disgrace, / and “mag—” was picked up at the very same place.",
    "0 “It’s magnanimous,” I hissed, from the back of a tree. / (Our hero forgot. There’s a moderate fee.)",
    "0 I counted 1 stumble in all on that road, / but a coin in the hat, and I’ll tidy the ode.",
    "0 At last “MAGNANIMOUS!” rang like a bell, / and the Troll, who had waited politely, fell.",
  ]
}

test "a lost day's ballad names the words that were left, latest first" {
  var day = magnanimous_day()
  play(edit day, "mag(go(ott", ["goose", "otter"])
  day.pass_time(60_000)
  expect ending(day).second == "with “otter”, “goose” and “magnanimous” still only part through."
}

test "the bard complains of a day with no chickens" {
  var day = magnanimous_day()
  play(edit day, "magnanimous")
  expect compose(day)[1].first == "Not one single chicken was chased on the way."
  expect compose(day)[2].first == "And never a letter was out of its place,"
}

// A couplet without its hens, their owner and the word that was broken off.
fn pattern(couplet: Couplet, hens: [Word]) -> Text {
  blanks = hens.map(name) + Villager.all.map(owner => Text(owner.name)) + ["and"]
  words = "{couplet.first} {couplet.second}".words().list()
  words
    .filter(word => not word.contains("—”") and not blanks.any(blank => word.starts_with(blank)))
    .join(" ")
}

fn expect_no_repeat_within(span: Int, patterns: [Text]) {
  for at, text in patterns { expect not patterns[max(at + 1 - span, 0)..at].has(text) }
}

test "no pattern comes twice in 16 chases, or in 16 couplets about catches" {
  var most_chases = 0, most_catches = 0
  for quest in Quest.all {
    for nerve in 1..=8 {
      var day = Day(quest, nerve)
      while not day.is_over() {
        for _ in 0..3 { day.pass_time(50) }
        if day.is_over() or (day.errands.depth() < nerve and day.chase()) { continue }
        _ = day.type_letter(day.errands.stack[day.errands.depth()].next_letter())
      }

      // Only a chase's couplet names the hen's owner.
      var chases = List<Text>(), catches = List<Text>()
      for couplet in digressions(day) {
        text = pattern(couplet, day.chased_words())
        is_chase = Villager.all.any(owner => couplet.second.contains("the {owner.name}"))
        if is_chase { chases.push(text) } else { catches.push(text) }
      }

      expect chases.size == day.chased_words().size
      expect_no_repeat_within(16, chases)
      expect_no_repeat_within(16, catches)

      // If the names had been left in, every couplet would differ.
      expect Set.of(chases).size <= 16 and Set.of(catches).size <= 16
      most_chases = max(most_chases, chases.size)
      most_catches = max(most_catches, catches.size)
    }
  }

  expect most_chases > 32 and most_catches > 16
}
