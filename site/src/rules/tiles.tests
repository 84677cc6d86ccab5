import ./day { let_out, magnanimous_day, misty_day, play }

test "a word is shown when it's new, and hidden from the place where it resumes" {
  var day = magnanimous_day()
  play(edit day, "mag")
  expect spell(active_tiles(day)) == "MAGnanimous"
  play(edit day, "(goos(s", ["goose", "scone"])
  expect spell(active_tiles(day)) == "Scone"
  expect suspended_tiles(day).map(tiles => spell(tiles)) == ["MAG________", "GOOS_"]
  play(edit day, "cone)e)na")
  expect spell(active_tiles(day)) == "MAGNA______"
}

test "the bard's reminder lasts until the word is suspended again" {
  var day = magnanimous_day()
  play(edit day, "mag(goose)", ["goose"])
  expect day.ask_bard()
  play(edit day, "n")
  expect spell(active_tiles(day)) == "MAGNanimous"
  play(edit day, "(nest)", ["nest"])
  expect spell(active_tiles(day)) == "MAGN_______"
}

test "a mist hides all but the last letter typed" {
  var day = misty_day()
  play(edit day, "ind(drag(goos(", ["dragonfly", "gooseberry", "saucepan"])
  expect spell(remembered_tiles(day, 2)) == "•••S______"
}

test "the Dragon's mist covers suspended and resumed words, until the bard is asked" {
  var day = misty_day()
  play(edit day, "ind(doors(s", ["doorstep", "saucepan"])
  expect spell(active_tiles(day)) == "Saucepan"
  expect suspended_tiles(day).map(tiles => spell(tiles)) == ["••D______________", "••••S___"]
  play(edit day, "aucepan)t")
  expect spell(active_tiles(day)) == "•••••T__"
  expect day.ask_bard()
  expect spell(active_tiles(day)) == "DOORSTep"
  expect suspended_tiles(day).map(tiles => spell(tiles)) == ["••D______________"]
}

test "the letters ahead that have a chicken are marked" {
  var day = magnanimous_day()
  let_out(edit day, "apron")
  let_out(edit day, "scone")
  play(edit day, "mag")
  marks = active_tiles(day).map(tile => if tile.has_chicken { "^" } else { "." })

  // The first "a" has gone by, and the "s" ends the word.
  expect marks.join("") == "....^......"
}

test "a hen's last letter has an egg, if another hen can be chased from it" {
  var day = magnanimous_day()
  play(edit day, "mag(goos", ["goose"])
  let_out(edit day, "elbow")
  has_egg = active_tiles(day)[4].has_chicken
  play(edit day, "e")
  expect day.chase() and has_egg
}

// The hen that Space would chase after each of the active word's remaining letters.
fn hens_ahead(take day: Day) -> List<Text?> {
  active = copy day.errands.stack[day.errands.depth()]
  var hens = List<Text?>()
  for letter in active.word.bytes[active.typed..] {
    _ = day.type_letter(letter)
    hens.push(day.chicken_in_reach().map(hen => "{hen.word}"))
  }

  hens
}

fn expect_hens_as_marked(day: Day) {
  hens = hens_ahead(day)
  if not day.is_from_memory {
    marks = active_tiles(day).filter(tile => not tile.is_typed).map(tile => tile.has_chicken)
    expect marks == hens.map(hen => hen is not none)
  }

  var later = copy day
  later.pass_time(100)
  for hen in day.yard.chickens {
    run_ms = later.yard.chickens.first_where(other => other.word == hen.word)?.run_ms else continue
    is_wanted = hens.has(some("{hen.word}")) or day.chicken_in_reach() == hen
    expect (run_ms - hen.run_ms <= 100) == is_wanted
  }
}

test "eggs mark the chases that typing on would offer, and only the other hens bolt" (
  quest: Quest,
  seed: Int,
) {
  var day = Day(quest, seed)
  loop {
    day.pass_time(400)
    if day.is_over() { return }
    if day.errands.depth() < 4 and day.chase() { continue }
    expect_hens_as_marked(day)
    _ = day.type_letter(day.errands.stack[day.errands.depth()].next_letter())
  }
}
