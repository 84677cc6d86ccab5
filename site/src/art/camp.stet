// The campfire where the bard sings. The fire is at the origin.
import ../rules/day { Day }
import ../rules/villagers { owner_of }
import ./brush { Brush, crimson, gold, ink, mix, scatter, wrap }
import ./hen { draw_hen }
import ./hero { draw_hero }

const most_listeners = 16
const listeners_a_row = 8

pub fn draw_camp(brush: Brush, day: Day, seconds: F64) {
  brush.glow(0.0, -20.0, 250.0 + 8.0 * (seconds * 9.0).sin(), "255 176 80", 0.5)
  brush.at(
    -130.0,
    0.0,
    () => draw_hero(brush, if day.is_won() { :sword } else { :net }, false, seconds),
  )
  brush.at(120.0, 0.0, () => draw_bard(brush, seconds))
  draw_fire(brush, seconds)

  // The hens that were caught stay for the song, and fill each row from its middle.
  caught = day.caught_words()
  for seat, word in caught[..min(caught.size, most_listeners)] {
    side = if seat % 2 == 0 { 1.0 } else { -1.0 }
    row = F64(seat / listeners_a_row)
    out = F64(seat % listeners_a_row / 2) * 48.0 + 30.0 + row * 22.0
    (x, y) = (side * out, 52.0 + row * 26.0 - out * 0.06)
    brush.at(
      x,
      y,
      () => draw_hen(brush, owner_of(word), :sitting, seconds + F64(seat)),
      scale: 0.8,
      facing: side,
    )
  }
}

fn draw_fire(brush: Brush, seconds: F64) {
  for layer, color in ["#f0632b", "#ffab33", "#ffe98a"] {
    sway = 7.0 * (seconds * 8.0 + F64(layer) * 2.0).sin()
    flame = "M0 0C-34 0-30-30-16-46q2 10 8 12Q-8-56 {sway} -74C10-52 28-42 27-20Q26 0 0 0z"
    brush.at(0.0, -2.0, () => brush.fill(flame, color), scale: 1.0 - 0.3 * F64(layer))
  }

  brush.limb("M-28 6L26-4M28 6L-26-4", "#7a5638", 8.0)
  for ember in 0..7 {
    rise = wrap(seconds * 0.5 + scatter(ember, 1), 1.0)
    x = mix(-18.0, 18.0, scatter(ember, 2)) + 8.0 * (rise * 9.0).sin()
    brush.dot(x, -50.0 - 90.0 * rise, 2.6 * (1.0 - rise), gold)
  }
}

fn draw_bard(brush: Brush, seconds: F64) {
  (skin, doublet) = ("#e8b48c", "#2f9a78")
  brush.card(-26.0, -26.0, 56.0, 28.0, 8.0, "#8a5d3b")
  brush.limb("M0-32l-30 2l-2 28h-8", crimson, 9.0)
  brush.at(2.0, -28.0, () => {
    brush.shape("M-16-42q16-9 32 0l4 42q-20 8-40 0z", doublet)
    brush.blob(-2.0, -60.0, 18.0, 18.0, skin)
    brush.line("M-15-62q3-4 6 0M-3-62q3-4 6 0", ink, 2.0)
    brush.oval(-6.0, -51.0, 4.0, 3.2 + 1.8 * (seconds * 7.0).sin(), ink)
    brush.shape("M8-78q10-24 32-22q-6 20-32 22z", gold)
    brush.shape("M-27-69q20-26 46-8l2 10z", doublet)
    brush.limb("M-8-18L-50-42", "#7a5638", 5.0)
    brush.at(0.0, -13.0, () => brush.blob(0.0, 0.0, 21.0, 15.0, "#e5a84f"), turn: 0.5)
    brush.dot(-5.0, -16.0, 4.5, ink)
    brush.blob(-38.0, -35.0, 5.0, 5.0, skin)
    brush.blob(6.0, -12.0 + 4.0 * (seconds * 12.0).sin(), 5.0, 5.0, skin)
  }, turn: 0.05 * (seconds * 2.6).sin())

  for note in 0..3 {
    rise = wrap(seconds * 0.35 + F64(note) / 3.0, 1.0)
    brush.at(-36.0 - 30.0 * rise + 8.0 * (rise * 8.0).sin(), -84.0 - 80.0 * rise, () => {
      brush.oval(0.0, 0.0, 5.5, 4.2, gold)
      brush.line("M4.5 0V-18q2 6 8 8", gold, 2.2)
    }, opacity: (1.0 - rise) * 2.0)
  }
}
