import test_tabs { BrowserTab, css, wait }
import ./faults { expect_to_fit_every_window }
import ./marketgoer { blacksmiths_dragon, clock_at, store_win }
import ./player { active_word, couplet_gap, open_phone, text_of, type_keys, win_nested }
import ./windows { smallest_windows }

with test_tabs, Clock = clock_at("2027-01-09T12:00:00Z")

fn open_full_phone(width: Int, height: Int) -> BrowserTab {
  tab = open_phone(width, height)
  tab.set_reduced_motion(true)
  tab.set_storage_full(true)
  tab
}

fn notice(tab: BrowserTab) -> Text { text_of(tab, "[role=alert]") }

// How many of the things that match `selector` a notice lies over.
fn count_covered(tab: BrowserTab, selector: Str) -> Int {
  if notice(tab).is_empty() { return 0 }
  notices = tab.bounding_boxes(css("[role=alert]"))
  tab.bounding_boxes(css(selector)).count(box => notices.any(other => other.overlaps(box)))
}

fn expect_every_key_to_be_clear(tab: BrowserTab) {
  expect tab.count(css(".keyboard button")) == 27 and count_covered(tab, ".keyboard button") == 0
}

test "a Mute that can't be saved covers no key, and the pause tells of it" {
  set_time_limit(5m)
  for (width, height) in smallest_windows + [(390, 760)] {
    tab = open_full_phone(width, height)
    tab.tap("Face the Troll")
    tab.tap("Mute")
    expect tab.attribute("Mute", "aria-pressed") == "true"
    expect_every_key_to_be_clear(tab)
    tab.tap("Pause")
    expect notice(tab) == "This device couldn’t save Mute." and tab.is_focused("Carry on")
    tab.close()
  }
}

test "a win that can't be saved is told at the ballad, and covers no button or key" {
  set_time_limit(5m)
  for (choice, unsaved) in [("Face the Troll", "your best"), ("Market Day", "your market win")] {
    tab = open_full_phone(320, 480)
    tab.tap(choice)
    _ = win_nested(tab, 0)
    expect tab.is_focused("The bard’s ballad") and count_covered(tab, "footer button") == 0
    tab.tap("Copy")
    expect notice(tab) == "This device couldn’t save {unsaved}."
    tab.tap("Play again")
    expect_every_key_to_be_clear(tab)
    tab.tap("Pause")
    tab.tap("Start over")
    _ = win_nested(tab, 0)
    tab.tap("Quests")
    expect notice(tab) == "This device couldn’t save {unsaved}." and tab.is_focused(choice)
    tab.close()
  }
}

test "with working storage there's no notice" {
  set_time_limit(3m)
  tab = open_phone(320, 480)
  tab.tap("Mute")
  for choice in ["Face the Troll", "Market Day"] {
    tab.tap(choice)
    tab.tap("Pause")
    expect notice(tab) == ""
    tab.tap("Carry on")
    _ = win_nested(tab, 0)
    expect notice(tab) == ""
    tab.tap("Quests")
    expect notice(tab) == ""
  }
}

test "the notice goes once Mute has been saved" {
  tab = open_full_phone(320, 480)
  tab.tap("Mute")
  expect notice(tab) == "This device couldn’t save Mute."
  tab.set_storage_full(false)
  tab.tap("Mute")
  expect notice(tab) == ""
}

test "a best that couldn't be saved is saved with the next, and its notice goes" {
  set_time_limit(3m)
  tab = open_full_phone(320, 480)
  tab.tap("Face the Troll")
  troll = win_nested(tab, 0)
  expect notice(tab) == "This device couldn’t save your best."
  tab.set_storage_full(false)
  tab.tap("Quests")

  // The Wizard is where "Quests" was, so a tap at once would be ignored as a double press.
  wait(1s)
  tab.tap("Face the Wizard")
  wizard = win_nested(tab, 0)
  expect notice(tab) == ""
  tab.reload()
  expect text_of(tab, ".best") == "Best: {troll} eggs | Best: {wizard} eggs | Not yet won"
}

// Large records take the most room.
fn fail_to_save_best_and_mute() -> BrowserTab {
  tab = open_phone(320, 480, address: blacksmiths_dragon)
  tab.set_reduced_motion(true)
  tab.store(:local, "records", `{"eggs": {"wizard": 1234, "dragon": 1234}}`)
  store_win(tab, "2027-01-09", 3, 1234)
  tab.set_storage_full(true)
  tab.tap("Mute")
  tab.tap("Face the Troll")
  _ = win_nested(tab, 1)
  wait(couplet_gap)
  tab
}

fn expect_a_clear_ballad(tab: BrowserTab) {
  expect_to_fit_every_window(tab, [
    ("[role=alert], .mute, footer button, .tally li, .standing, .scroll", "main"),
    ("[role=alert], h1, .orders li, footer button", ".recital"),
    (".verse:last-of-type, .link", ".scroll"),
  ])
}

fn expect_a_clear_pause(tab: BrowserTab) {
  wait(250ms)
  expect_to_fit_every_window(tab, [
    ("dialog", "main"),
    ("[role=alert], dialog :is(h2, h2 + p, .so-far, .practice, li, button)", "dialog"),
  ])
}

fn expect_a_clear_title(tab: BrowserTab) {
  expect_to_fit_every_window(tab, [
    ("[role=alert], .stage, nav button", "main"),
    (".how", ".stage"),
  ])
}

test "the notice covers nothing and crowds nothing out, in any window, at the ballad or the title" {
  set_time_limit(10m)
  tab = fail_to_save_best_and_mute()
  expect_a_clear_ballad(tab)
  tab.press_in("Quests", "enter")
  expect notice(tab) == "This device couldn’t save your best or Mute."
  expect_a_clear_title(tab)
}

test "nor does it in a pause, before the first letter or after it, and it stays out of the day" {
  set_time_limit(10m)
  tab = fail_to_save_best_and_mute()
  tab.press_in("Quests", "enter")
  tab.press_in("Market Day", "enter")
  expect notice(tab) == ""
  tab.press("escape")
  expect notice(tab) == "This device couldn’t save your best or Mute."
  expect_a_clear_pause(tab)
  tab.press("escape")
  type_keys(tab, active_word(tab)[..1])
  tab.press("escape")
  expect_a_clear_pause(tab)
}

test "nor does the longest notice, at a market's ballad or the title"
    with Clock = clock_at("2027-04-14T12:00:00Z") {
  set_time_limit(10m)
  tab = fail_to_save_best_and_mute()
  tab.press_in("Quests", "enter")
  tab.press_in("Market Day", "enter")
  _ = win_nested(tab, 1)
  wait(couplet_gap)
  expect_a_clear_ballad(tab)
  tab.press_in("Quests", "enter")
  expect notice(tab) == "This device couldn’t save your best or your market win or Mute."
  expect_a_clear_title(tab)
}
