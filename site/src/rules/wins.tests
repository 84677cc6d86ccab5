import ./day { magnanimous_day, play }
import ./market { date_of, markets_between }
import ./orders { bakers_day }

fn win(date: Str, rosettes: Rosettes, eggs: Int) -> Win {
  Win { date: date_of(date), rosettes, eggs }
}

test "a date keeps its most rosettes, and then its most eggs" {
  date = "2027-01-09"
  var wins =
    [(1, 500), (2, 300), (2, 280), (1, 900)].map(((rosettes, eggs)) => win(date, rosettes, eggs))
  wins.push(win("2027-01-10", 3, 999))
  expect best_on(wins, date_of(date)) == win(date, 2, 300)
  wins.push(win(date, 2, 301))
  expect best_on(wins, date_of(date)) == win(date, 2, 301)
  expect best_on(wins, date_of("2027-01-08")) is none
}

test "the streak waits a day for today's rosette, and starts again after a gap" {
  var wins = ["2027-01-01", "2026-12-30", "2026-12-31"].map(date => win(date, 1, 100))
  (second, fourth) = (date_of("2027-01-02"), date_of("2027-01-04"))
  expect streak([], second) == 0 and streak(wins, second) == 3
  wins.push(win("2027-01-02", 0, 500))
  expect streak(wins, second) == 3 and streak(wins, date_of("2027-01-03")) == 0
  wins.push(win("2027-01-02", 1, 100))
  expect streak(wins, second) == 4 and streak(wins, fourth) == 0
  wins.push(win("2027-01-04", 3, 100))
  expect streak(wins, fourth) == 1

  // Someone who flies west has a rosette that's still to come.
  expect streak(wins, date_of("2027-01-01")) == 3
}

test "a streak can last the century" {
  wins = markets_between("2000-01-01", "2099-12-31").map(market => win("{market.date}", 1, 1))
  expect streak(wins, date_of("2099-12-31")) == 36_525
}

test "only a market that's won on its own date leaves a win" {
  (date, next) = (date_of("2027-07-01"), date_of("2027-07-02"))
  var day = bakers_day(), quest = magnanimous_day()
  play(edit day, "unimpeachabl")
  expect win_of(day, date) is none
  play(edit day, "e")
  play(edit quest, "magnanimous")
  expect win_of(day, date) == Win { date, rosettes: 0, eggs: 13 }
  expect win_of(day, next) is none and win_of(quest, date) is none
  expect is_practice(day, next) and not is_practice(day, date) and not is_practice(quest, next)
}

test "different wins have different keys" (a: Win, b: Win) {
  for other in [
    b,
    Win { ..a, date: b.date },
    Win { ..a, rosettes: b.rosettes },
    Win { ..a, eggs: b.eggs },
  ] {
    expect (a.key() == other.key()) == (a == other)
  }
}
