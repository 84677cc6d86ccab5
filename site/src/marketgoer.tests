// What the page's tests do at the market.
import clock { FakeClock }
import test_tabs { BrowserTab, css, wait }
import time
import ./player { open_title, text_of }
import ./rules/market { market_on }
import ./rules/typist { ms_a_key, play_market }

// The moment is written as in "2027-01-09T12:00:00Z".
pub fn clock_at(moment: Str) -> FakeClock {
  FakeClock { ms: time.parse(moment)?.ms() else panic("there's no such moment") }
}

pub fn start_market(address: Str = "/", is_calm: Bool = false) -> BrowserTab {
  tab = open_title(address: address)
  if is_calm { tab.set_reduced_motion(true) }
  tab.click("Market Day")
  tab
}

// The keys with which a typist earns three rosettes on this date.
pub fn winning_keys(date: Str) -> Text { play_market(market_on(date), 4).1 }

// Presses each key after the typist's 250 ms.
pub fn type_steadily(tab: BrowserTab, keys: Str) {
  for key in keys.chars {
    wait(Duration.from_ms(ms_a_key))
    tab.press(if key == ' ' { "space" } else { "{key}" })
  }
}

pub fn orders_shown(tab: BrowserTab, place: Str) -> Text { text_of(tab, "{place} .orders li") }

// The blacksmith has the longest name, and so the longest order.
pub const blacksmiths_dragon = "/?market=2027-04-14"

pub fn go_five_deep_at_the_blacksmiths(tab: BrowserTab) {
  type_steadily(tab, "inde eggp pe ei i itine")

  // This is time for the latest hens to come wholly into sight.
  wait(2s)
  expect tab.count(css(".suspended li")) == 5
  expect text_of(tab, ".in-reach[aria-description]") == "elderberry"
}

// Saves a win, as another tab would.
pub fn store_win(tab: BrowserTab, date: Str, rosettes: Int, eggs: Int) {
  text = "\{\"date\": \"{date}\", \"rosettes\": {rosettes}, \"eggs\": {eggs}}"
  tab.store_file("wins/{date} {rosettes} {eggs}", text.bytes)
}

// What the title says of the market.
pub fn stall(tab: BrowserTab) -> Text {
  wait(250ms)
  "{tab.name_of(css(".stall .rosettes"))} | {text_of(tab, ".date, .result, .streak")}"
}
