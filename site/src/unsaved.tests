import test_tabs { BrowserTab, css }
import ./marketgoer { clock_at, win_nested }
import ./player { open_phone, text_of }

with test_tabs, Clock = clock_at("2027-01-09T12:00:00Z")

fn open_full_phone(width: Int, height: Int) -> BrowserTab {
  tab = open_phone(width, height)
  tab.set_reduced_motion(true)
  tab.set_storage_full(true)
  tab
}

fn notice(tab: BrowserTab) -> Text { text_of(tab, "[role=alert]") }

// How many of the things that match `selector` a notice lies over.
fn count_covered(tab: BrowserTab, selector: Str) -> Int {
  if notice(tab).is_empty() { return 0 }
  notices = tab.bounding_boxes(css("[role=alert]"))
  tab.bounding_boxes(css(selector)).count(box => notices.any(other => other.overlaps(box)))
}

fn expect_every_key_to_be_clear(tab: BrowserTab) {
  expect tab.count(css(".keyboard button")) == 27 and count_covered(tab, ".keyboard button") == 0
}

test "a Mute that can't be saved covers no key, and the pause tells of it" {
  set_time_limit(5m)
  for (width, height) in [(320, 480), (390, 760), (568, 260)] {
    tab = open_full_phone(width, height)
    tab.tap("Face the Troll")
    tab.tap("Mute")
    expect tab.attribute("Mute", "aria-pressed") == "true"
    expect_every_key_to_be_clear(tab)
    tab.tap("Pause")
    expect notice(tab) == "This device couldn’t save Mute." and tab.is_focused("Carry on")
    tab.close()
  }
}

test "a win that can't be saved is told at the ballad, and covers no button or key" {
  set_time_limit(5m)
  for (choice, unsaved) in [("Face the Troll", "your best"), ("Market Day", "your market win")] {
    tab = open_full_phone(320, 480)
    tab.tap(choice)
    _ = win_nested(tab, 0)
    expect tab.is_focused("The bard’s ballad") and count_covered(tab, "footer button") == 0
    tab.tap("Copy")
    expect notice(tab) == "This device couldn’t save {unsaved}."
    tab.tap("Play again")
    expect_every_key_to_be_clear(tab)
    tab.tap("Pause")
    tab.tap("Start over")
    _ = win_nested(tab, 0)
    tab.tap("Quests")
    expect notice(tab) == "This device couldn’t save {unsaved}." and tab.is_focused(choice)
    tab.close()
  }
}

test "with working storage there's no notice" {
  set_time_limit(3m)
  tab = open_phone(320, 480)
  tab.tap("Mute")
  for choice in ["Face the Troll", "Market Day"] {
    tab.tap(choice)
    tab.tap("Pause")
    expect notice(tab) == ""
    tab.tap("Carry on")
    _ = win_nested(tab, 0)
    expect notice(tab) == ""
    tab.tap("Quests")
    expect notice(tab) == ""
  }
}
