import test_tabs { css, wait }
import ./player { active_word, chase_next, start, text_of, type_keys, wait_out_dusk }

with test_tabs

test "the day begins at the first letter, and a wrong one costs half a second" {
  tab = start()
  word = active_word(tab)
  wait(3s)
  expect text_of(tab, ".daylight") == "60 s"

  type_keys(tab, word[..2])
  type_keys(tab, "zzzz")
  expect active_word(tab) == word[..2].upper_ascii() + word[2..]
  expect text_of(tab, ".daylight") == "58 s"
  wait(10_400ms)
  expect text_of(tab, ".daylight") == "48 s"
}

test "chickens interrupt chickens, and each word comes back hidden, latest first" {
  tab = start()
  heroic = chase_next(tab)
  outer = chase_next(tab)
  inner = active_word(tab)
  expect outer.typed[0] == heroic.typed.bytes.last() and inner[0] == outer.typed.bytes.last()
  expect inner == inner.lower_ascii()
  expect text_of(tab, ".suspended li") == "{heroic.hidden()} | {outer.hidden()}"

  type_keys(tab, inner)
  expect active_word(tab) == outer.hidden()
  expect text_of(tab, ".eggs") == "{3 * inner.size} eggs"

  type_keys(tab, outer.rest)
  expect active_word(tab) == heroic.hidden()
  expect text_of(tab, ".eggs") == "{3 * inner.size + 2 * (outer.typed + outer.rest).size} eggs"
}

test "a question mark buys the forgotten word from the bard, for five seconds" {
  tab = start()
  heroic = chase_next(tab)
  type_keys(tab, active_word(tab))
  tab.press("?")
  tab.press("?")
  expect active_word(tab) == heroic.typed.upper_ascii() + heroic.rest
  expect text_of(tab, ".daylight") == "55 s"
}

test "nothing that's clicked or pressed at random breaks the page" {
  set_time_limit(3m)
  start().run_random_steps(40)
}

test "a frame that comes late takes only a quarter of a second of daylight" {
  tab = start()
  type_keys(tab, active_word(tab)[..1])
  tab.set_frame_rate(1)
  wait(18s)
  expect text_of(tab, ".daylight") == "56 s"
}

test "a wrong letter can bring the sunset, and the bard" {
  set_time_limit(2m)
  tab = start()
  type_keys(tab, active_word(tab)[..1])
  wait(49s)
  expect tab.count(css(".late")) == 0
  wait(9s)
  expect tab.count(css(".late")) == 1
  type_keys(tab, "zzzzz")
  expect text_of(tab, ".daylight") == "0 s"
  wait_out_dusk()
  expect text_of(tab, "h1") == "The sun set first"
}

test "starting over brings other words" {
  tab = start()
  words = List.filled_by(6, _ => {
    tab.press("escape")
    tab.click("Start over")
    active_word(tab)
  })

  expect Set.of(words).size > 1
}
