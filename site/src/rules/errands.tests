fn type_all(edit errands: Errands, letters: Str) {
  for letter in letters.bytes { expect errands.type_letter(letter) != :missed }
}

test "suspended words resume where they stopped, latest first" {
  var errands = Errands("magnificent")
  type_all(edit errands, "mag")
  errands.interrupt("goose")
  type_all(edit errands, "goos")
  errands.interrupt("scone")
  expect errands.depth() == 2 and errands.letters_left() == 8 + 1 + 5

  type_all(edit errands, "scone")
  expect errands.active() == Errand { word: "goose", typed: 4 }
  type_all(edit errands, "e")
  expect errands.active() == Errand { word: "magnificent", typed: 3 }
  type_all(edit errands, "nificent")
  expect errands.active() is none
}

test "a letter that two words are waiting for goes only to the active one" {
  var errands = Errands("banana")
  type_all(edit errands, "ba")
  errands.interrupt("acorn")
  type_all(edit errands, "acor")
  expect errands.type_letter('n') == :finished
  expect errands.stack == [Errand { word: "banana", typed: 2 }]
}

test "a suspended word's next letter is a miss" {
  var errands = Errands("magnificent")
  type_all(edit errands, "mag")
  errands.interrupt("goose")
  expect errands.type_letter('n') == :missed
  expect errands.letters_left() == 8 + 5
}

expect Errand { word: "goose", typed: 1 }.openings() == "oos".bytes
expect Errand { word: "goose", typed: 4 }.openings().is_empty()
expect Word.of("Goose") is none and Word.of("egg cup") is none and Word.of("a") is none
