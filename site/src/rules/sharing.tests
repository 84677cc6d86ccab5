import ./day { play }
import ./market { market_on, markets_between }
import ./orders { bakers_day }

test "a link can name any real date from 2000 to 2099, and nothing else" {
  for market in markets_between("2000-01-01", "2099-12-31") {
    expect read_link("{market.date}") == :to(market.date)
  }

  for text in [
    "2027-02-29", "1999-12-31", "2100-01-01", "hen", "", "2027-1-9", "2027-01-09 ", "+027-01-09",
  ] {
    expect read_link(text) == :unreadable
  }

  expect read_link(none) == :absent
}

test "a lost day is shared as 0 of each, and a practice is marked" {
  var day = bakers_day()
  market = market_on("2027-07-01")
  play(edit day, "uni(ic(cid(duvet)er)ing)mpeachabl", ["icing", "cider", "duvet"])
  var lost = copy day
  lost.pass_time(60_000)
  expect heading(lost, market, false, "/hens/")
    == "Market Day 2027-07-01: 0 of 3 rosettes, 0 eggs\n/hens/?market=2027-07-01"
  play(edit day, "e")
  expect heading(day, market, true, "/")
    == "Market Day 2027-07-01: 1 of 3 rosettes, 58 eggs (practice)\n/?market=2027-07-01"
}
