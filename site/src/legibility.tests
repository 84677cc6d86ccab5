// The words that a player has to read are large enough, and nothing lies over them.
import test_tabs { BrowserTab, css }
import ./art/lettering { Lettering }
import ./player { approach_chicken, chase_next, open_phone }
import ./reader { Unwritten, read_frame }

with test_tabs, Lettering = Unwritten {}

fn go_five_deep(tab: BrowserTab) {
  for _ in 0..5 { _ = chase_next(tab) }
  _ = approach_chicken(tab)
}

test "five chases deep on the smallest phone, three suspended words can be read" {
  set_time_limit(3m)
  tab = open_phone(320, 480)
  tab.tap("Face the Wizard")
  go_five_deep(tab)
  figures = tab.bounding_boxes(css(".chip"))
  pile = read_frame(200ms).filter(piece => piece.text.ends_with("…"))
  uncovered = pile.count(piece => not figures.any(figure => figure.overlaps(piece.box)))
  expect (uncovered, pile.count(piece => piece.type_size >= 10.0)) == (3, 3)
}
