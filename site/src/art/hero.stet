// The hero, standing on the origin and facing right.
import ./brush { Brush, crimson, gold, ink }

const steel = "#d5dde6"
const dark_steel = "#93a1b3"

pub type Gear = sword | net

pub fn draw_hero(brush: Brush, gear: Gear, is_running: Bool, seconds: F64) {
  stride = if is_running { (seconds * 15.0).sin() } else { 0.35 }
  bob = if is_running { stride.abs() * 5.0 } else { 1.0 + (seconds * 3.0).sin() }
  brush.oval(0.0, 2.0, 28.0, 5.0, "rgb(0 0 0 / 0.16)")
  for side in [-1.0, 1.0] {
    brush.limb("M{side * 4.0} {-28.0 - bob}l{side * stride * 16.0} 24h7", dark_steel, 8.0)
  }

  lean = if is_running { 0.14 } else { 0.0 }
  brush.at(0.0, -26.0 - bob, () => {
    draw_cape(brush, if is_running { 1.0 } else { 0.2 }, seconds)
    brush.at(12.0, -26.0, () => draw_arm(brush, gear), turn: stride * 0.18)
    brush.shape("M-15-34q15-8 30 0l3 36q-18 7-36 0z", "#3b6fc4")
    brush.line("M-16-8q16 5 32 0", ink, 5.0)
    brush.card(1.0, -10.0, 9.0, 9.0, 2.0, gold)
    draw_helmet(brush, seconds)
    brush.shape("M-24-30h22v13q0 12-11 17q-11-5-11-17z", gold)
    brush.oval(-13.0, -17.0, 4.5, 6.0, "white")
  }, turn: lean)
}

fn draw_cape(brush: Brush, wind: F64, seconds: F64) {
  ripple = (seconds * 9.0).sin() * (2.0 + 4.0 * wind)
  (x, y) = (-30.0 - 24.0 * wind, 10.0 - 26.0 * wind + ripple)
  brush.shape("M-8-36Q-28-32 {x} {y}q10 10 26 {8.0 * wind - ripple}L0-10z", crimson)
}

fn draw_helmet(brush: Brush, seconds: F64) {
  plume = "M0 0c0-20-24-26-36-8c8-3 10 0 6 8c8-6 12-4 12 2c6-6 12-6 18-2z"
  brush.at(0.0, -72.0, () => brush.shape(plume, crimson), turn: 0.1 * (seconds * 5.0).sin())
  brush.shape("M-19-36v-18a20 20 0 0 1 40 0v18q-20 7-40 0z", steel)
  brush.box(-5.0, -59.0, 26.0, 13.0, 5.0, ink)
  if (seconds * 0.3).floor() == (seconds * 0.3 + 0.04).floor() {
    for x in [5.0, 14.0] { brush.oval(x, -52.5, 2.6, 3.8, "white") }
  }

  brush.line("M5-41v3M10-41v3M15-42v3", dark_steel, 2.0)
}

fn draw_arm(brush: Brush, gear: Gear) {
  match gear {
    :sword => {
      brush.shape("M16-10L31-56l7-6l2 9L24-7z", "#f4f8fc")
      brush.limb("M12-11l16 5", gold, 3.0)
    }
    :net => {
      brush.limb("M12 2L50-36", "#a97b4a", 3.0)
      brush.shape("M50-37q2 36 20 32q14-6 12-44z", "rgb(255 255 255 / 0.6)")
      brush.line("M58-36l7 29M68-40l4 33M53-24l29-9M58-12l22-7", "rgb(53 35 31 / 0.45)", 1.2)
      brush.at(66.0, -43.0, () => brush.blob(0.0, 0.0, 18.0, 7.0, "#f1e6cf"), turn: -0.36)
    }
  }

  brush.limb("M0 0l16-2", dark_steel, 7.0)
  brush.blob(18.0, -2.0, 5.5, 5.5, steel)
}
