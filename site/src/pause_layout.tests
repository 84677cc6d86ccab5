// However long the day so far is, it can all be read, and leaves the rest of the pause in view.
import test_tabs { BrowserTab, becomes_true, css, wait }
import ./faults { find_broken_pieces, find_misfits, shows_whole }
import ./marketgoer { blacksmiths_dragon, clock_at }
import ./player {
  active_word, approach_chicken, chase_next, open_phone, open_title, start, text_of, type_keys,
}
import ./windows { every_window, expect_no_faults, smallest_windows }

with test_tabs, Clock = clock_at("2027-01-10T12:00:00Z")

const first_piece = ".so-far span:first-child"
const last_piece = ".so-far span:last-child"

fn shows(tab: BrowserTab, piece: Str) -> Bool { shows_whole(tab, piece, ".so-far") }

// Pauses with a hen in reach, whom a stray Space would chase.
fn pause_after(tab: BrowserTab, chases: Int) {
  tab.set_reduced_motion(true)
  tab.click("Market Day")
  for _ in 0..chases { _ = chase_next(tab, patience: 200ms) }
  _ = approach_chicken(tab, patience: 200ms)
  tab.press("escape")
  wait(1s)
}

// `others` counts the orders, and the mark of practice. A row is 1.35 times as high as its type.
fn find_pause_faults(tab: BrowserTab, others: Int) -> List<Text> {
  parts = "dialog :is(h2, .so-far, .practice, li, button)"
  expect tab.bounding_boxes(css(parts)).size == 5 + others
  var faults = find_misfits(tab, [("dialog", "main"), (parts, "dialog"), (last_piece, ".so-far")])
  (line, row) = (tab.bounding_box(css(".so-far")), tab.bounding_box(css(last_piece)).height)
  if row < 11.0 * 1.35 { faults.push("the type is too small") }
  if line.height < 2.0 * row + 4.0 { faults.push("there's no room for two rows in the border") }
  faults
}

// Drags the line down until its start shows.
fn swipe_back(tab: BrowserTab) {
  for _ in 0..20 {
    if shows(tab, first_piece) { return }
    tab.finger_down(css(".so-far"), 100.0, 8.0)
    tab.finger_move(css(".so-far"), 100.0, 108.0)
    tab.finger_up()
    wait(200ms)
  }

  panic("swiping doesn't reach the start of the line")
}

fn expect_twenty_chases_to_be_read(others: Int) {
  for (width, height) in smallest_windows {
    tab = open_phone(width, height, address: "/?market=2027-01-10")
    pause_after(tab, 20)
    expect find_pause_faults(tab, others) == []
    swipe_back(tab)
    expect text_of(tab, first_piece) == "pra"
    tab.close()
  }
}

test "twenty chases can be read on the smallest phones, beside the orders and the buttons" {
  set_time_limit(5m)
  expect_twenty_chases_to_be_read(3)
}

test "so can twenty chases of practice, beside its mark"
    with Clock = clock_at("2027-01-09T12:00:00Z") {
  set_time_limit(5m)
  expect_twenty_chases_to_be_read(4)
}

test "a long line fits every window, breaks only beside a bracket, and scrolls by touch" {
  set_time_limit(10m)
  tab = open_phone(320, 480, address: blacksmiths_dragon)
  pause_after(tab, 45)
  expect_no_faults(tab, every_window, () => find_pause_faults(tab, 4) + find_broken_pieces(tab))
  for (width, height) in smallest_windows {
    tab.resize(width, height)
    tab.tap("Carry on")
    tab.tap("Pause")
    wait(1s)
    expect shows(tab, last_piece) and not shows(tab, first_piece)
    swipe_back(tab)
    expect not shows(tab, last_piece)
  }
}

test "a line of one letter has room for two rows too" {
  set_time_limit(5m)
  tab = start()
  type_keys(tab, active_word(tab)[..1])
  tab.press("escape")
  wait(1s)
  expect_no_faults(tab, every_window, () => find_pause_faults(tab, 0))
}

test "Space or Enter carries on at once, or Tab reaches the line for the arrows and Escape" {
  set_time_limit(5m)
  tab = open_title()
  pause_after(tab, 45)
  tab.resize(568, 260)
  state = ".chip, .word, .suspended li, .chickens li, .in-reach"
  before = text_of(tab, state)
  for key in ["space", "enter"] {
    expect tab.is_focused("Carry on")
    tab.press(key)
    expect tab.count(css("dialog")) == 0 and text_of(tab, state) == before
    tab.press("escape")
  }

  for _ in 0..3 { tab.press("tab") }
  expect tab.is_focused(css(".so-far")) and not shows(tab, first_piece)
  for (key, piece) in [("up", first_piece), ("down", last_piece)] {
    for _ in 0..6 { tab.press(key) }
    expect becomes_true(20s, () => shows(tab, piece))
  }

  tab.press("escape")
  expect tab.count(css("dialog")) == 0 and text_of(tab, state) == before
  tab.press("space")
  expect tab.count(css(".suspended li")) == 46
}
