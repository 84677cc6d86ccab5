import ./day { magnanimous_day, play }

test "the foe loses patience as the errands pile up" {
  var day = magnanimous_day()
  expect taunt(day) == "Speak, tin can!"
  play(edit day, "mag(goos", ["goose"])
  expect taunt(day) == "Is that… a chicken?"
  play(edit day, "(scone)e)", ["scone"])
  expect taunt(day) == "You were saying?"
}
