import ./day { magnanimous_day, play }

test "the utterance brackets each digression at the letter where it began" {
  var day = magnanimous_day()
  play(edit day, "mag(goozs(scone)e)n(nest)(toast)animous", ["goose", "scone", "nest", "toast"])
  expect in_one_breath(day) == "mag(goos(scone)e)n(nest)(toast)animous!"
  expect utterance(day).map(phrase => phrase.depth) == [0, 1, 1, 2, 2, 1, 0, 1, 1, 0, 1, 1, 0]
}

test "a day that's cut short breaks off in the middle" {
  var day = magnanimous_day()
  play(edit day, "mag(go(ott", ["goose", "otter"])
  day.pass_time(60_000)
  expect in_one_breath(day) == "mag(go(ott—"
}
