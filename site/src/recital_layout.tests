// However long the day was, the couplet that's being sung and the one-breath line can be read.
import test_tabs { BrowserTab, css, wait }
import ./faults { find_broken_pieces, find_misfits, fits }
import ./marketgoer { start_market }
import ./player {
  active_word, chase_next, couplet_gap, start, text_of, type_keys, wait_out_dusk, win_nested,
}
import ./windows {
  beside_the_ballads_steps, every_window, expect_no_faults, smallest_windows, wide_short_windows,
}

with test_tabs

// A whole ballad is too long to be sung in every window, so it's sung in these.
const roomy_windows = wide_short_windows + [(1280, 720)]
const singing_windows = roomy_windows + smallest_windows

// Frames are painted in this window, since the wide ones are slow.
fn rest(tab: BrowserTab, time: Duration) {
  tab.resize(568, 260)
  wait(time)
}

const wizards_market = "/?market=2027-01-10"

fn win_market(chases: Int) -> BrowserTab {
  tab = start_market(address: wizards_market, is_calm: true)
  _ = win_nested(tab, chases)
  tab.set_frame_rate(1)
  tab
}

// What keeps the latest couplet from being read.
fn find_couplet_faults(tab: BrowserTab) -> List<Text> {
  var faults = find_misfits(tab, [(".verse:last-of-type", ".scroll")])
  couplet = tab.bounding_box(css(".verse:last-of-type"))
  covers = tab.bounding_boxes(css(".utterance, header, footer, button"))
  if covers.any(box => box.overlaps(couplet)) { faults.push("the couplet is covered") }
  faults
}

fn expect_each_couplet_to_show(tab: BrowserTab) {
  loop {
    sung = tab.count(css(".verse"))
    expect_no_faults(tab, singing_windows, () => {
      find_couplet_faults(tab).map(fault => "after {sung} couplets, {fault}")
    })

    if tab.count(css(".link")) == 0 { return }
    rest(tab, couplet_gap)
  }
}

test "after 12 chases, each couplet is whole and uncovered as it's sung" {
  set_time_limit(10m)
  expect_each_couplet_to_show(win_market(12))
}

test "so is each after 29 chases" {
  set_time_limit(10m)
  expect_each_couplet_to_show(win_market(29))
}

test "so is the last after “Show the whole ballad”, and scrolling back reaches the line" {
  set_time_limit(10m)
  for chases in [12, 29] {
    tab = win_market(chases)
    tab.click("Show the whole ballad")
    expect_no_faults(tab, singing_windows, () => find_couplet_faults(tab))
    expect_no_faults(tab, singing_windows, () => {
      tab.scroll_by(css(".scroll"), 0.0, -100_000.0)
      first_piece = tab.bounding_box(css(".utterance span", text: "pra"))
      if fits(first_piece, tab.bounding_box(css(".scroll"))) {
        []
      } else {
        ["“pra” is out of view"]
      }
    })

    tab.close()
  }
}

test "the couplet that names all 29 hens is whole and uncovered in every window" {
  set_time_limit(10m)
  tab = win_market(29)
  wait(30 * couplet_gap)
  expect text_of(tab, ".verse:last-of-type").bytes.count(letter => letter == ',') >= 28
  expect_no_faults(tab, every_window + beside_the_ballads_steps, () => find_couplet_faults(tab))
}

test "so is the one that names the 46 words of a lost day, and the verdict keeps its heading" {
  set_time_limit(10m)
  tab = start_market(address: wizards_market, is_calm: true)
  for _ in 0..45 { _ = chase_next(tab, patience: 250ms) }
  while tab.count(css(".coach")) == 1 { type_keys(tab, "qz") }
  wait_out_dusk()
  tab.click("Show the whole ballad")
  expect text_of(tab, ".verse:last-of-type").split_text("“").list().size == 47
  expect_no_faults(tab, every_window + beside_the_ballads_steps, () => {
    find_couplet_faults(tab) + find_misfits(tab, [("h1", "header"), ("footer", ".recital")])
  })
}

test "where there's room, the line stays in sight while the verses go by" {
  set_time_limit(5m)
  tab = win_market(12)
  tab.click("Show the whole ballad")
  expect_no_faults(tab, roomy_windows, () => find_misfits(tab, [(".utterance", ".scroll")]))
}

// How far down the scrolling box the third couplet is.
fn reading_place(tab: BrowserTab) -> F64 {
  tab.bounding_boxes(css(".verse"))[2].y - tab.bounding_box(css(".scroll")).y
}

test "reading back keeps its place while new couplets come, however long they are" {
  set_time_limit(10m)
  for (width, height) in [(1920, 601), (320, 480)] {
    tab = win_market(12)
    wait(11 * couplet_gap)
    tab.resize(width, height)
    tab.scroll_by(css(".verse:last-of-type"), 0.0, -200.0)
    place = reading_place(tab)
    for sung in 13..=16 {
      wait(couplet_gap)
      expect tab.count(css(".verse")) == sung and (reading_place(tab) - place).abs() <= 1.0
    }

    tab.close()
  }
}

test "the one-breath line breaks only beside a bracket, in every window" {
  set_time_limit(5m)
  tab = start("Face the Wizard")
  _ = win_nested(tab, 9)
  expect_no_faults(tab, every_window, () => find_broken_pieces(tab))

  // It does take several lines.
  tab.resize(1280, 720)
  boxes = tab.bounding_boxes(css(".utterance span"))
  expect boxes[boxes.size - 1].y > boxes[0].y + boxes[0].height / 2.0
}

test "the dash of a lost day stays with its word" {
  set_time_limit(5m)
  tab = start()
  for _ in 0..12 { _ = chase_next(tab, patience: 200ms) }
  type_keys(tab, active_word(tab)[..3])
  wait(60s)
  wait_out_dusk()
  expect text_of(tab, ".utterance").ends_with("—")
  expect_no_faults(tab, every_window, () => find_broken_pieces(tab))
}
