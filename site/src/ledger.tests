import test_tabs { BrowserTab, css, wait }
import ./marketgoer {
  clock_at, orders_shown, stall, start_market, store_win, type_steadily, winning_keys,
}
import ./player {
  active_word, chase_next, open_title, text_of, type_keys, wait_out_dusk, win_nested,
}

// This date's orders are ×4, the baker's hens and five words.
with test_tabs, Clock = clock_at("2027-07-01T12:00:00Z")

fn rosettes_won(tab: BrowserTab) -> Text { tab.name_of(css("h1 .rosettes")) }

test "a market's win has rosettes for stars, is kept, and leaves the quests' records alone" {
  set_time_limit(3m)
  tab = open_title()
  tab.store(:local, "records", `{"eggs": {"dragon": 250}}`)
  expect stall(tab) == "0 of 3 rosettes | 2027-07-01, the Troll | Not yet won | Streak: 0"
  tab.click("Market Day")
  expect tab.count(css(".practice")) == 0
  eggs = win_nested(tab, 3)
  expect rosettes_won(tab) == "1 of 3 rosettes" and tab.count(css(".stars")) == 0
  expect text_of(tab, ".basket, .standing") == "{eggs} eggs | Market Day 2027-07-01. A new best!"
  expect text_of(tab, ".recital .filled") == "Catch a hen at ×4 or more 1 of 1"
  expect orders_shown(tab, ".recital").ends_with("Recall 5 words, with no stumble or help 3 of 5")
  tab.click("Show the whole ballad")
  expect tab.texts(css(".verse")).count(verse => verse.contains("rosette")) == 1

  tab.click("Play again")
  _ = win_nested(tab, 0)
  expect rosettes_won(tab) == "0 of 3 rosettes"
  expect text_of(tab, ".standing") == "Market Day 2027-07-01. Best: 1 of 3 rosettes, {eggs} eggs."

  tab.reload()
  for each_tab in [tab, open_title()] {
    expect stall(each_tab)
      == "1 of 3 rosettes | 2027-07-01, the Troll | Best: {eggs} eggs | Streak: 1"
    expect text_of(each_tab, ".best") == "Not yet won | Not yet won | Best: 250 eggs"
  }
}

test "the title gives a date's most rosettes, and then its most eggs" {
  tab = open_title()
  for (rosettes, eggs) in [(1, 500), (2, 300), (2, 280), (1, 900)] {
    store_win(tab, "2027-07-01", rosettes, eggs)
  }

  // One that can't be read doesn't take the others with it.
  store_win(tab, "2027-07-01", 4, 999)
  tab.reload()
  expect stall(tab) == "2 of 3 rosettes | 2027-07-01, the Troll | Best: 300 eggs | Streak: 1"
  store_win(tab, "2027-07-01", 2, 301)
  expect stall(tab) == "2 of 3 rosettes | 2027-07-01, the Troll | Best: 301 eggs | Streak: 1"
}

test "a day that's lost with all three orders filled earns nothing, and saves nothing" {
  set_time_limit(5m)
  tab = start_market()
  keys = winning_keys("2027-07-01")
  type_steadily(tab, keys[..keys.size - 1])
  while tab.count(css(".coach")) == 1 { type_keys(tab, "z") }
  wait_out_dusk()
  expect tab.count(css(".filled")) == 3 and tab.count(css(".rosettes")) == 0
  expect text_of(tab, "h1, .standing")
    == "The sun set first | Market Day 2027-07-01. Only a win earns rosettes."
  tab.reload()
  expect stall(tab) == "0 of 3 rosettes | 2027-07-01, the Troll | Not yet won | Streak: 0"
}

test "of two tabs that win together, the better is kept, whichever is first" {
  set_time_limit(5m)
  for is_better_first in [true, false] {
    browser = "{is_better_first}"
    (better, worse) = (open_title(browser: browser), open_title(browser: browser))
    for tab in [better, worse] { tab.click("Market Day") }
    heroic = chase_next(better)
    hen = active_word(better)
    type_keys(better, hen + heroic.rest[..heroic.rest.size - 1])
    type_keys(worse, "unimpeachabl")
    for tab in if is_better_first { [better, worse] } else { [worse, better] } { tab.press("e") }
    wait(250ms)
    worse.reload()
    expect stall(worse).contains("Best: {13 + 2 * hen.size} eggs")
    for tab in [better, worse] { tab.close() }
  }
}

test "the streak goes on with a rosette, and ends with a day that has none"
    with Clock = clock_at("2027-06-30T12:00:00Z") {
  set_time_limit(5m)
  tab = open_title()
  for date in ["2027-06-27", "2027-06-28", "2027-06-29"] { store_win(tab, date, 1, 100) }
  expect stall(tab).ends_with("Not yet won | Streak: 3")
  tab.click("Market Day")
  _ = win_nested(tab, 0)
  tab.click("Quests")
  expect stall(tab).ends_with(" eggs | Streak: 3")
  tab.click("Market Day")
  _ = win_nested(tab, 6)
  tab.click("Quests")
  expect stall(tab).ends_with(" eggs | Streak: 4")

  // It's already the 1st of July on the far side of the date line.
  expect stall(open_title(zone: "Pacific/Kiritimati")).ends_with("Not yet won | Streak: 4")
}

test "a try counts for the date that it started on, and the next is practice"
    with Clock = clock_at("2027-07-01T23:59:57Z") {
  set_time_limit(5m)
  tab = start_market()

  // This goes past midnight.
  wait(4s)
  expect tab.count(css(".practice")) == 0
  eggs = win_nested(tab, 3)
  expect text_of(tab, ".standing") == "Market Day 2027-07-01. A new best!"

  tab.click("Play again")
  expect text_of(tab, ".practice, .word") == "Practice | unimpeachable"
  tab.press("escape")
  expect text_of(tab, "dialog .practice") == "Practice"
  tab.click("Start over")
  type_steadily(tab, winning_keys("2027-07-01"))
  expect text_of(tab, ".practice") == "Practice"
  wait_out_dusk()
  expect rosettes_won(tab) == "3 of 3 rosettes"
  expect text_of(tab, ".standing") == "Market Day 2027-07-01. Practice, so nothing is saved."

  tab.click("Quests")
  expect tab.is_focused("Market Day")
  expect stall(tab) == "0 of 3 rosettes | 2027-07-02, the Wizard | Not yet won | Streak: 1"

  // It's still the 1st in New York.
  expect stall(open_title(zone: "America/New_York"))
    == "1 of 3 rosettes | 2027-07-01, the Troll | Best: {eggs} eggs | Streak: 1"
}

test "a market is still sung when there's no room to save it" {
  set_time_limit(2m)
  tab = start_market()
  tab.set_storage_full(true)
  _ = win_nested(tab, 0)
  expect text_of(tab, "h1, .basket") == "The Troll is vanquished | 13 eggs"
}
