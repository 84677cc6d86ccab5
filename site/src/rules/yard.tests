import random

fn release_all(active: Errand, quest: Quest, seed: Int, met: [Word] = []) -> Yard {
  var yard = Yard(), rng = random.new(seed)
  while yard.release(active, quest, met, edit rng) {}
  yard
}

fn initials(yard: Yard) -> List<u8> { yard.chickens.map(chicken => chicken.initial()).sorted() }

test "chickens match the letters ahead, but not those behind or the last" (seed: Int) {
  yard = release_all(Errand { word: "pickle", typed: 3 }, :troll, seed)
  expect initials(yard) == "kl".bytes
}

test "chickens fill every lane, match the next few letters and suit the quest" (seed: Int) {
  yard = release_all(Errand { word: "adventurous" }, :dragon, seed)
  expect yard.chickens.map(chicken => chicken.lane) == [0, 1, 2]
  expect yard.chickens.all(chicken => "dven".has(chicken.initial()) and chicken.word.size >= 8)
}

test "a word that has been met doesn't come again" (seed: Int) {
  yard =
    release_all(Errand { word: "adze", typed: 2 }, :troll, seed, met: ["zest", "zigzag", "zipper"])
  expect yard.chickens.any(chicken => chicken.word == "zither")
}

test "every opening of every word has a chicken to match it" {
  for quest in Quest.all {
    for word in quest.heroic_words() + chicken_words.filter(word => quest.suits(word)) {
      for letter in Errand { word }.openings() {
        expect chicken_words.any(other => other[0] == letter and quest.suits(other))
      }
    }
  }
}

expect Set.of(chicken_words).size == chicken_words.size

// A running hen would give away a hidden heroic word that she shared.
expect Quest.all.all(quest => quest.heroic_words().all(word => not chicken_words.has(word)))
expect chicken_words.all(word => Quest.all.any(quest => quest.suits(word)))

test "a chicken dawdles when it's in reach, and bolts when its letter has gone by" {
  var yard = Yard {
    chickens: [
      Chicken { word: "goose", lane: 0 },
      Chicken { word: "nest", lane: 1 },
      Chicken { word: "apron", lane: 2 },
    ],
  }

  yard.run(2000, :troll, 'g', "nificen")
  expect yard.chickens.map(chicken => chicken.run_ms) == [1000, 2000, 8000]
  yard.run(1000, :troll, 'g', "nificen")
  expect initials(yard) == "gn".bytes
}
