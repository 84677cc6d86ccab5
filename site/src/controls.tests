import test_tabs { css, wait }
import ./player { active_word, chase_next, start, text_of, type_keys }

with test_tabs

test "the bard's button works only on a hidden word, and leaves the keys working" {
  tab = start()
  expect text_of(tab, ".coach") == "Start typing. The sun waits for your first letter."
  heroic = chase_next(tab)
  expect tab.is_disabled(css(".bard"))
  type_keys(tab, active_word(tab))
  tab.click(css(".bard"))
  expect active_word(tab) == heroic.typed.upper_ascii() + heroic.rest
  expect tab.is_disabled(css(".bard")) and text_of(tab, ".daylight") == "55 s"
  type_keys(tab, heroic.rest[..1])
  expect active_word(tab) == (heroic.typed + heroic.rest[..1]).upper_ascii() + heroic.rest[1..]
}

test "the warning of sunset counts the letters of every unfinished word" {
  set_time_limit(2m)
  tab = start()
  heroic = chase_next(tab)
  wait(53s)
  letters = heroic.rest.size + active_word(tab).size
  expect text_of(tab, ".coach") == "Sunset is coming! {letters} letters to go."
}
