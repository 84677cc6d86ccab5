import ./day { magnanimous_day, misty_day, play, wizard_day }

test "the utterance brackets each digression at the letter where it began" {
  var day = magnanimous_day()
  play(edit day, "mag(goozs(scone)e)n(nest)(toast)animous", ["goose", "scone", "nest", "toast"])
  expect in_one_breath(day) == "mag(goos(scone)e)n(nest)(toast)animous!"
  expect utterance(day).map(phrase => phrase.depth) == [0, 1, 2, 1, 0, 1, 0, 1, 0]
}

test "a day that's cut short breaks off in the middle" {
  var day = magnanimous_day()
  play(edit day, "mag(go(ott", ["goose", "otter"])
  day.pass_time(60_000)
  expect in_one_breath(day) == "mag(go(ott—"
}

test "the phrases, between which a line may break, meet only at brackets" {
  var day = wizard_day()
  said = "in(ne(er(rhub(but(toadstool)tercup)arb)rand)ctarine)defatigable"
  play(edit day, said, ["nectarine", "errand", "rhubarb", "buttercup", "toadstool"])
  expect utterance(day).map(phrase => phrase.text).join(" ")
    == "in (ne (er (rhub (but (toadstool) tercup) arb) rand) ctarine) defatigable!"
}

test "the day so far ends in a dash where the hero has got to, and has no wrong letters" {
  var day = magnanimous_day()
  play(edit day, "mag(", ["goose"])
  expect in_one_breath(day) == "mag(—"
  play(edit day, "goos(sc", ["scone"])
  expect in_one_breath(day) == "mag(goos(sc—"
  play(edit day, "one")
  expect in_one_breath(day) == "mag(goos(scone)—"
  play(edit day, "ezn")
  expect in_one_breath(day) == "mag(goos(scone)e)n—"
  play(edit day, "animous")
  expect in_one_breath(day) == "mag(goos(scone)e)nanimous!"
}

test "the day so far carries on after a catch" {
  var day = wizard_day()
  play(edit day, "in(nectarine)", ["nectarine"])
  expect in_one_breath(day) == "in(nectarine)—"
  play(edit day, "de")
  expect in_one_breath(day) == "in(nectarine)de—"
}

test "a word that the bard has shown goes back into the mist when it's suspended" {
  var day = misty_day()
  play(edit day, "in(nu(und(doorknob)e", ["nutcracker", "underwear", "doorknob"])
  expect in_one_breath(day) == "•n(•u(•••(doorknob)e—"
  expect day.ask_bard()
  play(edit day, "r")
  expect in_one_breath(day) == "•n(•u(und(doorknob)er—"
  play(edit day, "(", ["raspberry"])
  expect utterance(day).map(phrase => "{phrase.depth} {phrase.text}")
    == ["0 •n", "1 (•u", "2 (•••", "3 (doorknob)", "2 •r", "3 (—"]
}

test "a word keeps its last letter through two chases in a row, and sunset lifts the mist" {
  var day = misty_day()
  play(edit day, "ind(doorknob)(bu", ["doorknob", "buttercup"])
  expect in_one_breath(day) == "••d(doorknob)(bu—"
  day.pass_time(90_000)
  expect in_one_breath(day) == "ind(doorknob)(bu—"
}
