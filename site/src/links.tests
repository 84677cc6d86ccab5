// A market's ballad is copied with a link, and the link leads back to that market.
import test_tabs { BrowserTab, css, role, wait }
import ./marketgoer { clock_at, orders_shown, stall, start_market, type_steadily }
import ./player { active_word, open_title, text_of, wait_out_dusk, win_nested }

with test_tabs, Clock = clock_at("2027-01-09T12:00:00Z")

fn copy_lines(tab: BrowserTab) -> List<Text> {
  tab.click("Copy")
  (tab.copied() else panic("nothing was copied")).lines().map(line => Text(line))
}

test "a link to another date offers its market as practice, and Copy passes the link on" {
  set_time_limit(3m)
  tab = open_title(address: "/?market=2028-02-29&from=friend#top")
  expect tab.is_focused("Market Day") and text_of(tab, ".chosen .practice") == "(Practice)"
  expect stall(tab) == "0 of 3 rosettes | 2028-02-29, the Wizard | Not yet won | Streak: 0"
  tab.press("enter")
  word = active_word(tab)
  expect text_of(tab, ".daylight, .practice") == "75 s | Practice"
  eggs = win_nested(tab, 6)
  rosettes = tab.count(css(".filled"))
  lines = copy_lines(tab)
  expect rosettes > 0
  expect lines[0] == "Market Day 2028-02-29: {rosettes} of 3 rosettes, {eggs} eggs (practice)"
  expect lines[1].starts_with("http") and lines[1].ends_with("/?market=2028-02-29")
  expect lines[2..5] == ["", text_of(tab, ".utterance"), ""] and lines[5].starts_with("Come hear")

  tab.click("Quests")
  expect stall(tab) == "0 of 3 rosettes | 2028-02-29, the Wizard | Not yet won | Streak: 0"
  friend =
    open_title(address: lines[1][lines[1].size - "/?market=2028-02-29".size..], browser: "friend")
  friend.click("Market Day")
  expect active_word(friend) == word
}

test "a linked date has a way to today's market, which a reload keeps" {
  tab = open_title(address: "/?market=2000-01-01")
  tab.press("tab")
  expect tab.is_focused("Today’s market")
  tab.press("enter")
  expect text_of(tab, ".chosen .date") == "2027-01-09, the Dragon" and tab.is_focused("Market Day")
  expect tab.count(css(".practice, .today")) == 0
  tab.reload()
  expect text_of(tab, ".date") == "2027-01-09, the Dragon"
}

test "a link to today's market counts as usual" {
  set_time_limit(2m)
  tab = open_title(address: "/?market=2027-01-09")
  expect tab.is_focused("Market Day") and tab.count(css(".practice, .today, .notice")) == 0
  tab.press("enter")
  _ = win_nested(tab, 0)
  expect copy_lines(tab)[0] == "Market Day 2027-01-09: 0 of 3 rosettes, 12 eggs"
  tab.reload()
  expect stall(tab) == "0 of 3 rosettes | 2027-01-09, the Dragon | Best: 12 eggs | Streak: 0"
}

test "any other link offers today's market, with a notice that goes once a day has been played" {
  set_time_limit(2m)
  for query in ["2027-02-29", "1999-12-31", "hen", "", "%ff"] {
    tab = open_title(address: "/?market={query}")
    expect tab.texts(role(:alert)) == ["That link has no market. This is today’s."]
    expect text_of(tab, ".chosen .date") == "2027-01-09, the Dragon"
    tab.press("enter")
    expect text_of(tab, ".word, .practice") == "undefeatable"
    tab.press("escape")
    tab.click("Quests")
    expect tab.count(css(".notice")) == 0 and tab.is_focused("Market Day")
    tab.close()
  }
}

test "at midnight a link to today moves on, one to tomorrow counts, and any other stays"
    with Clock = clock_at("2027-01-09T23:59:55Z") {
  tabs = ["09", "10", "08"].map(day => open_title(address: "/?market=2027-01-{day}"))
  expect tabs.map(tab => tab.count(css(".practice"))) == [0, 1, 1]
  wait(6s)
  expect tabs.map(tab => Text(text_of(tab, ".date")[..10]))
    == ["2027-01-10", "2027-01-10", "2027-01-08"]
  expect tabs.map(tab => tab.count(css(".practice"))) == [0, 0, 1]
}

test "the first game in README.md runs as it's shown, after one to five seconds" {
  set_time_limit(3m)
  for seconds in 1..=5 {
    tab = start_market(address: "/?market=2027-01-10")
    wait(1s * seconds)
    type_steadily(tab, "pra accordioniseworthy")
    wait_out_dusk()
    expect text_of(tab, ".utterance") == "pra(accordion)iseworthy!"
    expect text_of(tab, ".tally li") == "30 eggs | 1 hen caught | Deepest catch ×2"
    expect text_of(tab, ".orders b") == "0 of 1 | 0 of 3 | 1 of 6"
    tab.close()
  }
}

// These fail if a built-in list changes, or the way that a date draws from it.
test "links that have been shared keep their markets" {
  set_time_limit(2m)
  for (date, foe, word, orders, hens) in [
    (
      "2000-01-01",
      "Dragon",
      "determination",
      "×6 hen 0 of 1 | widow 0 of 3 | recall 0 of 9",
      "raincoat | trousers | eiderdown",
    ),
    (
      "2099-12-31",
      "Troll",
      "imperturbability",
      "×4 hen 0 of 1 | mayor 0 of 3 | recall 0 of 7",
      "raisin | moth | eagle",
    ),
  ] {
    tab = open_title(address: "/?market={date}")
    expect text_of(tab, ".date") == "{date}, the {foe}"
    tab.click("Market Day")
    wait(2s)
    expect (active_word(tab), text_of(tab, ".chickens li")) == (word, hens)
    tab.press(word[..1])
    expect orders_shown(tab, "footer") == orders
    tab.close()
  }
}
