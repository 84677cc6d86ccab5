import ../rules/day { magnanimous_day, play }

test "the hero goes as far on a slow screen as on a fast one" {
  day = magnanimous_day()
  var slow = Motion { travel_goal: 100.0 }, fast = Motion { travel_goal: 100.0 }
  slow.advance(0.25, day)
  for _ in 0..30 { fast.advance(0.25 / 30.0, day) }
  expect 50.0 < slow.travel < 100.0 and (slow.travel - fast.travel).abs() < 0.001
}

test "a hen that's caught falls in behind the hero, who turns back to the foe" {
  var day = magnanimous_day(), motion = Motion {}
  play(edit day, "mag(goos", ["goose"])
  expect facing(day) == -1.0
  motion.show_letter(day.type_letter('e'), day)
  expect motion.payouts.map(payout => payout.eggs) == [10]
  motion.advance(5.0, day)
  expect facing(day) == 1.0 and motion.followers[0] < -60.0 and motion.payouts.is_empty()
}
