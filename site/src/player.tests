// What the page's tests do as a player, and what they read from the page.
import test_tabs { BrowserTab, css, open_blank_tab, open_tab, wait }

// The ballad comes after three seconds of dusk, and then has a new couplet this often.
const dusk_time = 3s
pub const couplet_gap = 2600ms

pub fn open_title(address: Str = "/", browser: Str = "tab", zone: Str = "UTC") -> BrowserTab {
  tab = open_blank_tab(browser: browser)
  tab.set_time_zone(zone)
  tab.resize(640, 400)
  tab.visit(address)
  tab.set_frame_rate(4)
  tab
}

pub fn start(quest: Str = "Face the Troll") -> BrowserTab {
  tab = open_tab("/")

  // Chromium paints every frame of a wait, so these keep the frames few and small.
  tab.set_frame_rate(5)
  tab.resize(900, 560)
  tab.click(quest)
  tab
}

pub fn open_phone(width: Int, height: Int, address: Str = "/") -> BrowserTab {
  tab = open_blank_tab()
  tab.add_touch_screen()
  tab.resize(width, height)
  tab.visit(address)
  tab.set_frame_rate(5)
  tab
}

pub fn text_of(tab: BrowserTab, selector: Str) -> Text { tab.texts(css(selector)).join(" | ") }

// The active word, with capitals for what has been typed and "_" for what's hidden.
pub fn active_word(tab: BrowserTab) -> Text { text_of(tab, ".word") }

// The active word's letters that are still to be typed, if they're in view.
pub fn letters_ahead(tab: BrowserTab) -> Text {
  word = active_word(tab)
  word[word.bytes.count(letter => letter is 'A'..='Z')..]
}

pub fn start_over_until(tab: BrowserTab, heroic_word: Str) {
  while active_word(tab) != heroic_word {
    tab.click("Pause")
    tab.click("Start over")
  }
}

pub fn type_keys(tab: BrowserTab, letters: Str) {
  for letter in letters.chars { tab.press("{letter}") }
}

// A word that has been suspended: the letters that were typed, and those that are still owed.
pub data Broken { typed: Text, rest: Text }

// Types the active word, which has to be showing, as far as the first chicken in reach. Three
// seconds is time for every lane to fill.
pub fn approach_chicken(tab: BrowserTab, patience: Duration = 3s) -> Broken {
  wait(patience)
  word = active_word(tab).lower_ascii()
  for at in word.size - letters_ahead(tab).size..word.size - 1 {
    tab.press(word[at..at + 1])
    if tab.count(css(".in-reach")) == 1 {
      return Broken { typed: word[..at + 1], rest: word[at + 1..] }
    }
  }

  panic("no chicken came for {word}")
}

pub fn chase_next(tab: BrowserTab, patience: Duration = 3s) -> Broken {
  broken = approach_chicken(tab, patience: patience)
  tab.press("space")
  broken
}

// How a word looks when it's been resumed.
pub fn Broken.hidden(self) -> Text { @typed.upper_ascii() + "_".repeat(@rest.size) }

// Waits from the end of a day until just after its ballad has come.
pub fn wait_out_dusk() { wait(dusk_time + 200ms) }

// Wins with `depth` hens, each inside the last, and waits for the ballad. Returns the eggs.
pub fn win_nested(tab: BrowserTab, depth: Int) -> Int {
  var owed = "", eggs = active_word(tab).size
  for level in 1..=depth {
    owed = chase_next(tab, patience: 250ms).rest + owed
    eggs += (level + 1) * active_word(tab).size
  }

  type_keys(tab, active_word(tab) + owed)
  wait_out_dusk()
  eggs
}
