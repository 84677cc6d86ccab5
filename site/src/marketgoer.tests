// What the page's tests do at the market.
import clock { FakeClock }
import test_tabs { BrowserTab, css, open_blank_tab, wait }
import time
import ./player { active_word, chase_next, text_of, type_keys }
import ./rules/market { market_on }
import ./rules/typist { ms_a_key, play_market }

// The moment is written as in "2027-01-09T12:00:00Z".
pub fn clock_at(moment: Str) -> FakeClock {
  FakeClock { ms: time.parse(moment)?.ms() else panic("there's no such moment") }
}

pub fn open_title(address: Str = "/", browser: Str = "tab", zone: Str = "UTC") -> BrowserTab {
  tab = open_blank_tab(browser: browser)
  tab.set_time_zone(zone)
  tab.resize(640, 400)
  tab.visit(address)
  tab.set_frame_rate(4)
  tab
}

// The keys with which a typist earns three rosettes on this date.
pub fn winning_keys(date: Str) -> Text { play_market(market_on(date), 4).1 }

// Presses each key after the typist's 250 ms.
pub fn type_steadily(tab: BrowserTab, keys: Str) {
  for key in keys.chars {
    wait(Duration.from_ms(ms_a_key))
    tab.press(if key == ' ' { "space" } else { "{key}" })
  }
}

pub fn orders_shown(tab: BrowserTab, place: Str) -> Text { text_of(tab, "{place} .orders li") }

// Wins with `depth` hens, each inside the last, and waits for the ballad. Returns the eggs.
pub fn win_nested(tab: BrowserTab, depth: Int) -> Int {
  var owed = "", eggs = active_word(tab).size
  for level in 1..=depth {
    owed = chase_next(tab, patience: 250ms).rest + owed
    eggs += (level + 1) * active_word(tab).size
  }

  type_keys(tab, active_word(tab) + owed)
  wait(3250ms)
  eggs
}

// The blacksmith has the longest name, and so the longest order.
pub const blacksmiths_dragon = "/?market=2027-04-14"

pub fn go_five_deep_at_the_blacksmiths(tab: BrowserTab) {
  type_steadily(tab, "inde eggp pe ei i itine")

  // This is time for the latest hens to come wholly into sight.
  wait(2s)
  expect tab.count(css(".suspended li")) == 5
  expect text_of(tab, ".in-reach[aria-description]") == "elderberry"
}

// Saves a win, as another tab would.
pub fn store_win(tab: BrowserTab, date: Str, rosettes: Int, eggs: Int) {
  text = "\{\"date\": \"{date}\", \"rosettes\": {rosettes}, \"eggs\": {eggs}}"
  tab.store_file("wins/{date} {rosettes} {eggs}", text.bytes)
}

// What the title says of the market.
pub fn stall(tab: BrowserTab) -> Text {
  wait(250ms)
  "{tab.name_of(css(".stall .rosettes"))} | {text_of(tab, ".date, .result, .streak")}"
}
