// All that Market Day adds fits every window, in type of 10 pixels or more, and covers nothing.
import test_tabs { BrowserTab, css, wait }
import ./faults { expect_to_fit_every_window, find_misfits }
import ./marketgoer {
  blacksmiths_dragon, clock_at, go_five_deep_at_the_blacksmiths, store_win, type_steadily,
  winning_keys,
}
import ./player { couplet_gap, open_phone, open_title, text_of, wait_out_dusk, win_nested }
import ./rules/market { markets_between }
import ./windows { expect_no_faults, smallest_windows }

with test_tabs, Clock = clock_at("2027-01-09T12:00:00Z")

test "all four choices fit the title, with large records and any link" {
  set_time_limit(10m)
  for address in ["/", "/?market=2027-01-06", "/?market=hen"] {
    tab = open_phone(320, 480, address: address)
    tab.store(:local, "records", `{"eggs": {"troll": 1234, "wizard": 1234, "dragon": 1234}}`)
    for market in markets_between("2026-10-02", "2027-01-09") {
      store_win(tab, "{market.date}", 3, 1234)
    }

    tab.reload()
    wait(400ms)
    expect text_of(tab, ".result, .streak") == "Best: 1234 eggs | Streak: 100"
    expect_to_fit_every_window(tab, [
      ("h1", ".stage"),
      (".how", ".stage"),
      (".stage, nav button, .notice", "main"),
      (".stall strong, .date, .stall .rosettes, .result, .streak", ".stall"),
    ])
    tab.close()
  }
}

const controls: List<(Str, Str)> = [
  (".stage, .board, .keyboard", "main"),
  (".orders li, .coach, .bard", ".board"),
  (".orders span, .orders b", ".board"),
  (".chip, .stage button, .practice", ".stage"),
]

fn expect_orders_to_be_read(tab: BrowserTab) {
  tab.click("Market Day")
  wait(250ms)
  expect_to_fit_every_window(tab, controls)
  tab.press("escape")
  wait(1s)
  expect_to_fit_every_window(tab, [
    ("dialog", "main"),
    ("dialog h2, dialog .practice, dialog li, dialog button", "dialog"),
  ])

  tab.click("Start over")
  go_five_deep_at_the_blacksmiths(tab)
  expect_to_fit_every_window(tab, controls)

  // This brings up the longest piece of advice.
  tab.press("z")
  expect text_of(tab, ".coach").starts_with("An egg marks")
  expect_to_fit_every_window(tab, controls)
}

test "on a touch screen, the orders can be read from the start to five chases deep" {
  set_time_limit(10m)
  expect_orders_to_be_read(open_phone(320, 480, address: blacksmiths_dragon))
}

test "on a computer, the orders can be read from the start to five chases deep" {
  set_time_limit(10m)
  expect_orders_to_be_read(open_title(address: blacksmiths_dragon))
}

test "a market's verdict, its orders and the couplet that's being sung fit every window" {
  set_time_limit(10m)
  tab = open_phone(320, 480, address: "/?market=2027-10-19")
  tab.set_reduced_motion(true)
  tab.tap("Market Day")
  type_steadily(tab, winning_keys("2027-10-19"))
  expect_to_fit_every_window(tab, [(".stage, .orders li", "main")])
  wait_out_dusk()
  wait(couplet_gap)
  expect tab.count(css(".filled")) == 3 and tab.count(css(".verse")) == 2
  expect_to_fit_every_window(tab, [
    (".recital", "main"),
    ("h1, .tally, .orders li, .standing, .scroll, footer button", ".recital"),
    (".verse:last-of-type, .link", ".scroll"),
  ])

  // The rest are sung in the two smallest windows.
  tab.set_frame_rate(1)
  while tab.count(css(".link")) == 1 {
    wait(couplet_gap)
    expect_no_faults(tab, smallest_windows, () => {
      find_misfits(tab, [(".verse:last-of-type", ".scroll")])
    })
  }
}

fn expect_air_round_the_orders(tab: BrowserTab, place: Str) {
  orders = tab.bounding_boxes(css("{place} .orders li"))
  words = tab.bounding_boxes(css("{place} .orders span"))
  expect orders.size == 3
  for at, order in orders {
    expect order.height >= words[at].height + 8.0
    if at > 0 {
      expect order.y >= orders[at - 1].y + orders[at - 1].height + 4.0
    }
  }
}

test "at 1280×720 the orders have air, in the pause and at the ballad" {
  set_time_limit(2m)
  tab = open_title()
  tab.set_reduced_motion(true)
  tab.resize(1280, 720)
  tab.click("Market Day")
  tab.press("escape")
  expect_air_round_the_orders(tab, "dialog")
  tab.press("escape")
  _ = win_nested(tab, 1)
  expect_air_round_the_orders(tab, ".recital")
}
