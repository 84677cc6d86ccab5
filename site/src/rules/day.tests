// A day against the Troll whose heroic word is "magnanimous".
pub fn magnanimous_day() -> Day {
  Day { ..Day(:troll, 1), heroic_word: "magnanimous", errands: Errands("magnanimous") }
}

// A day against the Wizard whose heroic word is "indefatigable".
pub fn wizard_day() -> Day {
  Day { ..Day(:wizard, 1), heroic_word: "indefatigable", errands: Errands("indefatigable") }
}

// A day against the Dragon whose heroic word is "indestructibility".
pub fn misty_day() -> Day {
  word: Word = "indestructibility"
  Day { ..Day(:dragon, 1), heroic_word: word, errands: Errands(word) }
}

// Lets out the chicken that has this word, by saying that all the others have been met.
pub fn let_out(edit day: Day, word: Word) {
  others = chicken_words.filter(other => other != word)
  expect day.yard.release(Errand { word: "a{word}", typed: 1 }, day.quest, others, edit day.rng)
}

// Plays a script such as "mag(goose)nan", where a bracket opens a chase for the word that follows.
// `words` are the chickens' words, in the order that they're chased.
pub fn play(edit day: Day, script: Str, words: [Word] = []) {
  var chases = 0
  for key in script.bytes {
    match key {
      '(' => {
        let_out(edit day, words[chases])
        chases += 1
        expect day.chase()
      }
      ')' => continue
      else => _ = day.type_letter(key)
    }
  }
}

test "each level of nesting adds one to the multiplier" {
  var day = magnanimous_day()
  play(edit day, "mag(goos(sco(otter)", ["goose", "scone", "otter"])
  expect day.eggs == 5 * 4
  play(edit day, "ne)e)")
  expect day.eggs == 20 + 15 + 10 and not day.is_over()
  play(edit day, "n(nest)animous", ["nest"])
  expect day.eggs == 45 + 8 + 11 and day.is_won()
  expect day.caught_words() == ["otter", "scone", "goose", "nest"]
}

test "a chicken can be chased only straight after its letter" {
  var day = magnanimous_day()
  let_out(edit day, "goose")
  expect not day.chase()
  play(edit day, "ma")
  expect not day.chase()
  play(edit day, "gn")
  expect not day.chase()

  // A wrong letter doesn't count, though it's the chicken's.
  expect day.type_letter('g') == :stumbled
  expect not day.chase()
}

test "the letter that starts a chase isn't given to the chicken's word as well" {
  var day = magnanimous_day()
  play(edit day, "mag(", ["goose"])
  expect day.errands.stack == [Errand { word: "magnanimous", typed: 3 }, Errand { word: "goose" }]
  let_out(edit day, "gravy")
  expect not day.chase()
}

test "the sun waits for the first letter, and a stumble then costs half a second" {
  var day = magnanimous_day()
  day.pass_time(5000)
  play(edit day, "zz")
  expect day.ms_left == 60_000 and day.deeds.is_empty()
  play(edit day, "mz")
  day.pass_time(2000)
  expect day.ms_left == 57_500
}

test "the last letter counts a moment before sunset, but not at sunset" {
  var day = magnanimous_day()
  play(edit day, "magnanimou")
  day.pass_time(59_999)
  var late = copy day
  late.pass_time(1)
  expect day.type_letter('s') == :won
  expect late.type_letter('s') == :ignored and late.is_over() and not late.is_won()
}

type Move = right | wrong | chase | wait(u8)

// The model is a single text of all the letters still owed. A chase puts a word on its front.
test "a day owes the same letters as a plain model" (quest: Quest, seed: Int, moves: List<Move>) {
  var day = Day(quest, seed)
  var owed: Text = day.heroic_word
  for move in moves {
    if day.is_over() { return }
    match move {
      :right => {
        _ = day.type_letter(owed[0])
        owed = owed[1..]
      }
      :wrong => _ = day.type_letter(if owed[0] == 'q' { 'z' } else { 'q' })
      :chase => if day.chase() {
        owed = day.chased_words().last().map(word => word + owed) else ""
      }
      :wait(ticks) => wait_and_check_newcomers(edit day, Int(ticks) * 10)
    }

    left = day.errands.stack.reversed().map(errand => "{errand.word[errand.typed..]}")
    expect left.join("") == owed
  }
}

fn wait_and_check_newcomers(edit day: Day, ms: Int) {
  before = day.yard.chickens.map(chicken => chicken.word)
  day.pass_time(ms)
  active = day.errands.active() else return
  for chicken in day.yard.chickens {
    expect before.has(chicken.word) or active.word[active.typed..].has(chicken.word[0])
  }
}

test "a quick hero who chases whatever comes meets chickens, and gets home" (
  quest: Quest,
  seed: Int,
) {
  var day = Day(quest, seed), deepest = 0
  while not day.is_over() {
    day.pass_time(100)
    if deepest < 20 and day.chase() {
      deepest = max(deepest, day.errands.depth())
    } else {
      _ = day.type_letter(day.errands.stack[day.errands.depth()].next_letter())
    }
  }

  expect day.is_won() and deepest >= 1
}

test "the bard charges five seconds, once, and only for a word that's hidden" {
  var day = magnanimous_day()
  play(edit day, "mag(goo", ["goose"])
  expect not day.ask_bard()
  play(edit day, "se)")
  expect day.ask_bard() and not day.ask_bard()
  expect day.ms_left == 55_000
}

test "the bard won't be asked when that would take the last of the light" {
  var day = magnanimous_day()
  play(edit day, "mag(goose)", ["goose"])
  day.pass_time(55_000)
  expect not day.ask_bard() and not day.is_over()
}

// There are few words for "k", so a hen that could come again soon would.
test "a hen that has been chased never comes again" (seed: Int) {
  word: Word = "k".repeat(30)
  var day = Day { ..Day(:troll, seed), heroic_word: word, errands: Errands(word) }
  for _ in 0..8 {
    play(edit day, "k")
    for _ in 0..5 { day.pass_time(200) }
    if day.chase() { play(edit day, day.errands.stack[1].word) }
  }

  expect day.caught_words().sorted() == ["kazoo", "kettle", "kipper", "kitten", "knees"]
}

fn running_words(day: Day) -> List<Word> { day.yard.chickens.map(chicken => chicken.word) }

test "a hen comes at once for a new word, and others follow 700 ms apart" (seed: Int) {
  var day = Day { ..Day(:troll, seed), heroic_word: "magnanimous", errands: Errands("magnanimous") }
  var counts = List<Int>()
  for ms in [0, 699, 1, 699, 1] {
    day.pass_time(ms)
    counts.push(day.yard.chickens.size)
  }

  expect counts == [1, 1, 2, 2, 3]

  // Three lanes are taken by "a", "g" and "n", so only the chase makes room.
  play(edit day, "mag")
  expect day.chase() and day.yard.chickens.size == 2
  day.pass_time(0)
  expect day.yard.chickens.size == 3
}

// How long a hen stays in sight, if the player stops after typing `letters`.
fn stay_ms(take day: Day, hen: Word, letters: Str) -> Int {
  let_out(edit day, hen)
  play(edit day, letters)
  var ms = 0
  while running_words(day).has(hen) {
    day.pass_time(250)
    ms += 250
  }

  ms
}

test "a hen stays twice as long once she's in reach, and a quarter as long once she's passed" {
  stays = ["ma", "mag", "magn"].map(letters => stay_ms(magnanimous_day(), "goose", letters))
  expect stays == [12_000, 24_000, 3000]
  expect stay_ms(misty_day(), "doorstep", "in") == 7000
}

test "a hen doesn't bolt while she's waiting for the last letter of another hen's word" {
  var day = magnanimous_day()
  play(edit day, "mag(go", ["goose"])
  expect stay_ms(day, "elbow", "") == 12_000
}
