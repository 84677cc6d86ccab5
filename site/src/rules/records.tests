expect [0, 11, 119, 120, 399, 400].map(eggs => stars(:troll, eggs)) == [0, 1, 1, 2, 2, 3]
expect [199, 200, 599, 600].map(eggs => stars(:wizard, eggs)) == [1, 2, 2, 3]
expect [299, 300, 799, 800].map(eggs => stars(:dragon, eggs)) == [1, 2, 2, 3]
expect next_star(:wizard, 200) == 600 and next_star(:wizard, 600) is none

// This player presses three keys a second, stops for a second at each new word, holds no more than
// seven words in mind, and turns for home in good time.
fn play_steadily(edit day: Day) {
  while not day.is_over() {
    depth = day.errands.depth()
    needed_ms = 333 * day.errands.letters_left() + 1000 * depth
    if depth < 7 and day.ms_left > needed_ms + 8000 and day.chase() { pass(edit day, 1000) }
    outcome = day.type_letter(day.errands.stack[day.errands.depth()].next_letter())
    pass(edit day, if outcome is :caught(_) { 1000 } else { 333 })
  }
}

fn pass(edit day: Day, ms: Int) {
  for _ in 0..9 { day.pass_time(ms / 9) }
}

test "a steady typist with a good memory wins every day, and usually earns three stars" {
  for quest in Quest.all {
    scores = List
      .filled_by(9, seed => {
        var day = Day(quest, seed)
        play_steadily(edit day)
        score(day)
      })
      .sorted()
    expect scores[0] > 0 and stars(quest, scores[4]) == 3
  }
}
