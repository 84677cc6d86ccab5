import ./day { magnanimous_day, misty_day, play, wizard_day }

test "the foe loses patience as the errands pile up" {
  var day = magnanimous_day()
  expect taunt(day) == "Speak, tin can!"
  play(edit day, "mag(goos", ["goose"])
  expect taunt(day) == "Is that… a chicken?"
  play(edit day, "(scone)e)", ["scone"])
  expect taunt(day) == "You were saying?"
}

test "each foe has an opening of its own" {
  expect taunt(wizard_day()) == "Spell it, if you dare!"
  expect taunt(misty_day()) == "Any last word?"
}

test "the foe gives up at seven chases deep, and cheers from then on" {
  var day = magnanimous_day()
  play(edit day, "ma(ap(pl(la(ac(cl(lu(", [
    "apron", "plum", "ladle", "acorn", "cloak", "lunch", "udder",
  ])
  expect day.errands.depth() == 7 and taunt(day) == "Fine. I’ll knit."
  play(edit day, "ud(", ["daisy"])
  expect day.errands.depth() == 8 and taunt(day) == "Ooh, get that one!"
  play(edit day, "dai(", ["igloo"])
  expect day.errands.depth() == 9 and taunt(day) == "Ooh, get that one!"
}
