// All that Market Day adds fits every window, in type of 10 pixels or more, and covers nothing.
import test_tabs { BrowserTab, css, wait }
import ./art/lettering { Lettering }
import ./layout { fits, windows }
import ./legibility { expect_no_fault_in_any_window }
import ./marketgoer { clock_at, open_title, store_win, type_steadily, win_nested, winning_keys }
import ./player { open_phone, text_of }
import ./reader { Unwritten }
import ./rules/market { markets_between }

with test_tabs, Lettering = Unwritten {}, Clock = clock_at("2027-01-09T12:00:00Z")

// Each part is a selector, and the frame that it has to be inside. What one selector matches may
// not overlap. A line of 10-pixel type is 12 pixels high.
pub fn expect_clear_in_every_window(tab: BrowserTab, parts: [(Str, Str)]) {
  var faults = List<Text>()
  for (width, height) in windows() + [(375, 553), (1100, 480), (1280, 720)] {
    tab.resize(width, height)
    for (selector, frame) in parts {
      (boxes, edges) = (tab.bounding_boxes(css(selector)), tab.bounding_box(css(frame)))
      expect not boxes.is_empty()
      for at, box in boxes {
        place = "{selector} [{at}] at {width}×{height}"
        if not fits(box, edges) { faults.push("{place} is cut off") }
        if box.height < 11.95 { faults.push("{place} is too small") }
        if boxes[..at].any(other => other.overlaps(box)) { faults.push("{place} overlaps") }
      }
    }
  }

  expect faults == []
}

test "all four choices fit the title, with large records and any link" {
  set_time_limit(10m)
  for address in ["/", "/?market=2027-01-06", "/?market=hen"] {
    tab = open_phone(320, 480, address: address)
    tab.store(:local, "records", `{"eggs": {"troll": 1234, "wizard": 1234, "dragon": 1234}}`)
    for market in markets_between("2026-10-02", "2027-01-09") {
      store_win(tab, "{market.date}", 3, 1234)
    }

    tab.reload()
    wait(400ms)
    expect text_of(tab, ".result, .streak") == "Best: 1234 eggs | Streak: 100"
    expect_clear_in_every_window(tab, [
      ("h1", ".stage"),
      (".how", ".stage"),
      (".stage, nav button, .notice", "main"),
      (".stall strong, .date, .stall .rosettes, .result, .streak", ".stall"),
    ])
    tab.close()
  }
}

// The blacksmith has the longest name. Each of the market's screens is marked as practice.
const blacksmiths_dragon = "/?market=2027-04-14"

const controls: List<(Str, Str)> = [
  (".stage, .board, .keyboard", "main"),
  (".orders li, .coach, .bard", ".board"),
  (".orders span, .orders b", ".board"),
  (".chip, .stage button, .practice", ".stage"),
]

fn expect_orders_to_be_read(tab: BrowserTab) {
  tab.click("Market Day")
  wait(250ms)
  expect_clear_in_every_window(tab, controls)
  tab.press("escape")
  wait(1s)
  expect_clear_in_every_window(tab, [
    ("dialog", "main"),
    ("dialog h2, dialog .practice, dialog li, dialog button", "dialog"),
  ])

  tab.click("Start over")
  type_steadily(tab, "inde eggp pe ei i itine")

  // This is time for the latest hens to come wholly into sight.
  wait(2s)
  expect tab.count(css(".suspended li")) == 5
  expect text_of(tab, ".in-reach[aria-description]") == "elderberry"
  expect_clear_in_every_window(tab, controls)
  expect_no_fault_in_any_window(tab)

  // This brings up the longest piece of advice.
  tab.press("z")
  expect text_of(tab, ".coach").starts_with("An egg marks")
  expect_clear_in_every_window(tab, controls)
}

test "on a touch screen, the orders and the words can be read from the start to five chases deep" {
  set_time_limit(10m)
  expect_orders_to_be_read(open_phone(320, 480, address: blacksmiths_dragon))
}

test "on a computer, the orders and the words can be read from the start to five chases deep" {
  set_time_limit(10m)
  expect_orders_to_be_read(open_title(address: blacksmiths_dragon))
}

test "a market's verdict, its orders and the couplet that's being sung fit every window" {
  set_time_limit(10m)
  tab = open_phone(320, 480, address: "/?market=2027-10-19")
  tab.set_reduced_motion(true)
  tab.tap("Market Day")
  type_steadily(tab, winning_keys("2027-10-19"))
  expect_clear_in_every_window(tab, [(".stage, .orders li", "main")])
  wait(6s)
  expect tab.count(css(".filled")) == 3 and tab.count(css(".verse")) == 2
  expect_clear_in_every_window(tab, [
    (".recital", "main"),
    ("h1, .tally, .orders li, .standing, .scroll, footer button", ".recital"),
    (".verse:last-of-type, .link", ".scroll"),
  ])

  // The rest are sung in the two smallest windows.
  tab.set_frame_rate(1)
  while tab.count(css(".link")) == 1 {
    wait(2600ms)
    for (width, height) in [(320, 480), (568, 260)] {
      tab.resize(width, height)
      shows = fits(tab.bounding_box(css(".verse:last-of-type")), tab.bounding_box(css(".scroll")))
      expect (width, shows) == (width, true)
    }
  }
}

fn expect_air_round_the_orders(tab: BrowserTab, place: Str) {
  orders = tab.bounding_boxes(css("{place} .orders li"))
  words = tab.bounding_boxes(css("{place} .orders span"))
  expect orders.size == 3
  for at, order in orders {
    expect order.height >= words[at].height + 8.0
    if at > 0 {
      expect order.y >= orders[at - 1].y + orders[at - 1].height + 4.0
    }
  }
}

test "at 1280×720 the orders have air, in the pause and at the ballad" {
  set_time_limit(2m)
  tab = open_title()
  tab.set_reduced_motion(true)
  tab.resize(1280, 720)
  tab.click("Market Day")
  tab.press("escape")
  expect_air_round_the_orders(tab, "dialog")
  tab.press("escape")
  _ = win_nested(tab, 1)
  expect_air_round_the_orders(tab, ".recital")
}
