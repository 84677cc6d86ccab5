import ./day { let_out, magnanimous_day, play }

test "the advice follows a first chase from start to finish" {
  var day = magnanimous_day()
  let_out(edit day, "goose")
  expect advice(day) == :begin
  play(edit day, "ma")
  expect advice(day) == :watch_for_eggs
  play(edit day, "g")
  expect advice(day) == :chase
  expect day.chase() and advice(day) == :start_afresh
  play(edit day, "goose")
  expect advice(day) == :recall
}

test "the warning comes sooner to someone who has further to go" {
  var near = magnanimous_day(), far = magnanimous_day()
  play(edit near, "magnanimo")
  play(edit far, "mag(go(ott", ["goose", "otter"])
  near.pass_time(48_000)
  far.pass_time(48_000)
  expect advice(near) != :hurry(2) and advice(far) == :hurry(8 + 3 + 2)
}
