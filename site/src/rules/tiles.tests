import ./day { let_out, magnanimous_day, misty_day, play }

test "a word is shown when it's new, and hidden from the place where it resumes" {
  var day = magnanimous_day()
  play(edit day, "mag")
  expect spell(active_tiles(day)) == "MAGnanimous"
  play(edit day, "(goos(s", ["goose", "scone"])
  expect spell(active_tiles(day)) == "Scone"
  expect suspended_tiles(day).map(tiles => spell(tiles)) == ["MAG________", "GOOS_"]
  play(edit day, "cone)e)na")
  expect spell(active_tiles(day)) == "MAGNA______"
}

test "the bard's reminder lasts until the word is suspended again" {
  var day = magnanimous_day()
  play(edit day, "mag(goose)", ["goose"])
  expect day.ask_bard()
  play(edit day, "n")
  expect spell(active_tiles(day)) == "MAGNanimous"
  play(edit day, "(nest)", ["nest"])
  expect spell(active_tiles(day)) == "MAGN_______"
}

test "a mist hides all but the last letter typed" {
  tiles = remembered_tiles(Errand { word: "gooseberry", typed: 4 }, true)
  expect spell(tiles) == "•••S______"
}

test "the Dragon's mist covers suspended and resumed words, until the bard is asked" {
  var day = misty_day()
  play(edit day, "ind(doors(s", ["doorstep", "saucepan"])
  expect spell(active_tiles(day)) == "Saucepan"
  expect suspended_tiles(day).map(tiles => spell(tiles)) == ["••D______________", "••••S___"]
  play(edit day, "aucepan)t")
  expect spell(active_tiles(day)) == "•••••T__"
  expect day.ask_bard()
  expect spell(active_tiles(day)) == "DOORSTep"
  expect suspended_tiles(day).map(tiles => spell(tiles)) == ["••D______________"]
}

test "the letters ahead that have a chicken are marked" {
  var day = magnanimous_day()
  let_out(edit day, "apron")
  let_out(edit day, "scone")
  play(edit day, "mag")
  marks = active_tiles(day).map(tile => if tile.has_chicken { "^" } else { "." })

  // The first "a" has gone by, and the "s" ends the word.
  expect marks.join("") == "....^......"
}

test "a hen's last letter has an egg, if another hen can be chased from it" {
  var day = magnanimous_day()
  play(edit day, "mag(goos", ["goose"])
  let_out(edit day, "elbow")
  has_egg = active_tiles(day)[4].has_chicken
  play(edit day, "e")
  expect day.chase() and has_egg
}
