// However long the day was, the couplet that's being sung can be read.
import test_tabs { BrowserTab, css, wait }
import ./layout { fits }
import ./marketgoer { open_title, win_nested }

with test_tabs

const short_windows: List<(Int, Int)> = [
  (1920, 650), (1920, 601), (1600, 601), (1536, 601), (2560, 700),
]

const other_windows: List<(Int, Int)> = [(1280, 720), (320, 480), (568, 260)]

// Frames are painted in this window, since the wide ones are slow.
fn rest(tab: BrowserTab, time: Duration) {
  tab.resize(568, 260)
  wait(time)
}

fn win_market(chases: Int) -> BrowserTab {
  tab = open_title(address: "/?market=2027-01-10")
  tab.set_reduced_motion(true)
  tab.click("Market Day")
  _ = win_nested(tab, chases)
  tab.set_frame_rate(1)
  tab
}

// The windows in which the latest couplet is cut off or covered.
fn find_hiding_windows(tab: BrowserTab, sizes: [(Int, Int)]) -> List<(Int, Int)> {
  sizes.filter(((width, height)) => {
    tab.resize(width, height)
    couplet = tab.bounding_box(css(".verse:last-of-type"))
    covers = tab.bounding_boxes(css(".utterance, header, footer, button"))
    not fits(couplet, tab.bounding_box(css(".scroll"))) or covers.any(box => box.overlaps(couplet))
  })
}

fn expect_each_couplet_to_show(tab: BrowserTab) {
  loop {
    sung = tab.count(css(".verse"))
    expect (sung, find_hiding_windows(tab, short_windows + other_windows)) == (sung, [])
    if tab.count(css(".link")) == 0 { return }
    rest(tab, 2600ms)
  }
}

test "after 12 chases, each couplet is whole and uncovered as it's sung" {
  set_time_limit(10m)
  expect_each_couplet_to_show(win_market(12))
}

test "so is each after 29 chases" {
  set_time_limit(10m)
  expect_each_couplet_to_show(win_market(29))
}

test "so is the last after “Show the whole ballad”, and scrolling back reaches the line" {
  set_time_limit(10m)
  for chases in [12, 29] {
    tab = win_market(chases)
    tab.click("Show the whole ballad")
    expect find_hiding_windows(tab, short_windows + other_windows) == []
    for (width, height) in short_windows + other_windows {
      tab.resize(width, height)
      tab.scroll_by(css(".scroll"), 0.0, -100_000.0)
      expect fits(
        tab.bounding_box(css(".utterance span", text: "pra")),
        tab.bounding_box(css(".scroll")),
      )
    }

    tab.close()
  }
}
