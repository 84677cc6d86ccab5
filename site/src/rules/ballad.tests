import ./day { magnanimous_day, play }

fn lines(day: Day) -> List<Text> {
  compose(day).map(couplet => "{couplet.depth} {couplet.first} / {couplet.second}")
}

test "the ballad tells of each digression in order, and of the way back" {
  var day = magnanimous_day()
  play(edit day, "mag(goos(scone)ze)", ["goose", "scone"])
  expect day.ask_bard()
  play(edit day, "nanimous")
  expect lines(day) == [
    "0 Come hear how our hero rode out with the sun, / with a word for the Troll. And only the one.",
    "1 “mag—” said our hero, and meant to go on, / but the miller’s hen Goose had upped and was gone.",
    "2 At “goos—” came a squawk and a flurry, and then / along hurtled Scone, the vicar’s best hen.",
    "0 So home went Scone and Goose, in feathered disgrace, / and “mag—” was picked up at the very same place.",
    "0 “It’s magnanimous,” I hissed, from the back of a tree. / (Our hero forgot. There’s a moderate fee.)",
    "0 I counted 1 stumble in all on that road, / but a coin in the hat, and I’ll tidy the ode.",
    "0 At last “MAGNANIMOUS!” rang like a bell, / and the Troll, who had waited politely, fell.",
  ]
}

test "a lost day's ballad names the words that were left, latest first" {
  var day = magnanimous_day()
  play(edit day, "mag(go(ott", ["goose", "otter"])
  day.pass_time(60_000)
  expect ending(day).second == "with “otter”, “goose” and “magnanimous” still only part through."
}

test "the bard complains of a day with no chickens" {
  var day = magnanimous_day()
  play(edit day, "magnanimous")
  expect compose(day)[1].first == "Not one single chicken was chased on the way."
  expect compose(day)[2].first == "And never a letter was out of its place,"
}
