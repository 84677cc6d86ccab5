// What the page's tests do as a player, and what they read from the page.
import test_tabs { BrowserTab, css, open_tab }

pub fn start(quest: Str = "The Troll") -> BrowserTab {
  tab = open_tab("/")
  tab.set_frame_rate(5)
  tab.click(quest)
  tab
}

pub fn text_of(tab: BrowserTab, selector: Str) -> Text { tab.texts(css(selector)).join(" | ") }

// The active word, with capitals for what has been typed and "_" for what's hidden.
pub fn active_word(tab: BrowserTab) -> Text { text_of(tab, ".word") }

pub fn type_keys(tab: BrowserTab, letters: Str) {
  for letter in letters.chars { tab.press("{letter}") }
}
