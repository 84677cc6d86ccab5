// However long the day was, the couplet that's being sung can be read.
import test_tabs { BrowserTab, css, wait }
import ./layout { fits, windows }
import ./marketgoer { open_title, win_nested }
import ./player { chase_next, text_of, type_keys }

with test_tabs

const short_windows: List<(Int, Int)> = [
  (1920, 650), (1920, 601), (1600, 601), (1536, 601), (2560, 700),
]

const other_windows: List<(Int, Int)> = [(1280, 720), (320, 480), (568, 260)]

// Frames are painted in this window, since the wide ones are slow.
fn rest(tab: BrowserTab, time: Duration) {
  tab.resize(568, 260)
  wait(time)
}

fn start_market() -> BrowserTab {
  tab = open_title(address: "/?market=2027-01-10")
  tab.set_reduced_motion(true)
  tab.click("Market Day")
  tab
}

fn win_market(chases: Int) -> BrowserTab {
  tab = start_market()
  _ = win_nested(tab, chases)
  tab.set_frame_rate(1)
  tab
}

// The windows in which the latest couplet is cut off or covered.
fn find_hiding_windows(tab: BrowserTab, sizes: [(Int, Int)]) -> List<(Int, Int)> {
  sizes.filter(((width, height)) => {
    tab.resize(width, height)
    couplet = tab.bounding_box(css(".verse:last-of-type"))
    covers = tab.bounding_boxes(css(".utterance, header, footer, button"))
    not fits(couplet, tab.bounding_box(css(".scroll"))) or covers.any(box => box.overlaps(couplet))
  })
}

fn expect_each_couplet_to_show(tab: BrowserTab) {
  loop {
    sung = tab.count(css(".verse"))
    expect (sung, find_hiding_windows(tab, short_windows + other_windows)) == (sung, [])
    if tab.count(css(".link")) == 0 { return }
    rest(tab, 2600ms)
  }
}

test "after 12 chases, each couplet is whole and uncovered as it's sung" {
  set_time_limit(10m)
  expect_each_couplet_to_show(win_market(12))
}

test "so is each after 29 chases" {
  set_time_limit(10m)
  expect_each_couplet_to_show(win_market(29))
}

test "so is the last after “Show the whole ballad”, and scrolling back reaches the line" {
  set_time_limit(10m)
  for chases in [12, 29] {
    tab = win_market(chases)
    tab.click("Show the whole ballad")
    expect find_hiding_windows(tab, short_windows + other_windows) == []
    for (width, height) in short_windows + other_windows {
      tab.resize(width, height)
      tab.scroll_by(css(".scroll"), 0.0, -100_000.0)
      expect fits(
        tab.bounding_box(css(".utterance span", text: "pra")),
        tab.bounding_box(css(".scroll")),
      )
    }

    tab.close()
  }
}

// The extra windows are on either side of the style's steps.
fn every_window() -> List<(Int, Int)> {
  var sizes = windows() + other_windows
  for width in [568, 700, 800, 1280, 1920, 2560] {
    for height in [479, 480, 600, 601, 740] { sizes.push((width, height)) }
  }

  sizes
}

test "the couplet that names all 29 hens is whole and uncovered in every window" {
  set_time_limit(10m)
  tab = win_market(29)
  wait(30 * 2600ms)
  expect text_of(tab, ".verse:last-of-type").bytes.count(letter => letter == ',') >= 28
  expect find_hiding_windows(tab, every_window()) == []
}

test "so is the one that names the 46 words of a lost day, and the verdict keeps its heading" {
  set_time_limit(10m)
  tab = start_market()
  for _ in 0..45 { _ = chase_next(tab, patience: 250ms) }
  while tab.count(css(".coach")) == 1 { type_keys(tab, "qz") }
  wait(3250ms)
  tab.click("Show the whole ballad")
  expect text_of(tab, ".verse:last-of-type").split_text("“").list().size == 47
  expect find_hiding_windows(tab, every_window()) == []
  for (width, height) in every_window() {
    tab.resize(width, height)
    has_heading = fits(tab.bounding_box(css("h1")), tab.bounding_box(css("header")))
    has_buttons = fits(tab.bounding_box(css("footer")), tab.bounding_box(css(".recital")))
    expect (width, height, has_heading, has_buttons) == (width, height, true, true)
  }
}

test "where there's room, the line stays in sight while the verses go by" {
  set_time_limit(5m)
  tab = win_market(12)
  tab.click("Show the whole ballad")
  for (width, height) in short_windows + [(1280, 720)] {
    tab.resize(width, height)
    expect fits(tab.bounding_box(css(".utterance")), tab.bounding_box(css(".scroll")))
  }
}

// How far down the scrolling box the third couplet is.
fn reading_place(tab: BrowserTab) -> F64 {
  tab.bounding_boxes(css(".verse"))[2].y - tab.bounding_box(css(".scroll")).y
}

test "reading back keeps its place while new couplets come, however long they are" {
  set_time_limit(10m)
  for (width, height) in [(1920, 601), (320, 480)] {
    tab = win_market(12)
    wait(11 * 2600ms)
    tab.resize(width, height)
    tab.scroll_by(css(".verse:last-of-type"), 0.0, -200.0)
    place = reading_place(tab)
    for sung in 13..=16 {
      wait(2600ms)
      expect tab.count(css(".verse")) == sung and (reading_place(tab) - place).abs() <= 1.0
    }

    tab.close()
  }
}
