// A hen, standing on the origin and facing left.
import ../rules/villagers { Villager }
import ./brush { Brush, crimson, gold, ink, parchment }

table Breed | feathers: Str | wing: Str {
  white     | "#fffdf6"     | "#e6dcc8"
  buff      | "#f2c069"     | "#d99a3e"
  black     | "#55505e"     | "#3c3846"
  lavender  | "#c9c6dc"     | "#a19dbd"
  russet    | "#c8693a"     | "#9c4725"
  cream     | "#f9e4c0"     | "#c8693a"
}

table breed_of(owner: Villager) -> Breed {
  :baker      => :white
  :miller     => :buff
  :vicar      => :black
  :widow      => :lavender
  :blacksmith => :russet
  :mayor      => :cream
}

pub type Gait = sitting | running | flapping

pub fn draw_hen(brush: Brush, owner: Villager, gait: Gait, seconds: F64, has_ribbon: Bool = false) {
  breed = breed_of(owner)
  if gait == :sitting {
    brush.at(
      0.0,
      10.0,
      () => draw_body(brush, breed, 0.0, has_ribbon),
      turn: 0.06 * (seconds * 3.0).sin(),
    )
    return
  }

  stride = (seconds * 17.0).sin()
  hop = stride.abs() * (if gait == :flapping { 8.0 } else { 3.5 })
  flap = if gait == :flapping { (seconds * 34.0).sin() * 0.6 - 0.7 } else { stride * 0.12 }
  brush.oval(0.0, 1.0, 18.0, 4.0, "rgb(0 0 0 / 0.14)")
  for side in [-1.0, 1.0] {
    brush.line("M1 {-12.0 - hop}l{side * stride * 10.0} 12h-6", "#e08a1e", 3.0)
  }

  brush.at(0.0, -hop, () => draw_body(brush, breed, flap, has_ribbon), turn: stride * 0.05 - 0.1)
}

fn draw_body(brush: Brush, breed: Breed, flap: F64, has_ribbon: Bool) {
  brush.shape("M-22-46c-4-8 3-10 5-6c0-8 8-7 7-1c5-5 9 1 3 7z", crimson)
  brush.shape("M-23-43l-10 4l10 4z", gold)
  brush.shape("M-22-35c-5 7 2 10 4 3z", crimson)
  brush.shape(
    "M-24-40c0-12 18-12 19 0c1 7 12 8 18 1c3-5 7-10 11-7c2 2 0 5-1 6c7-1 7 6 1 8c1 14-9 22-22 22"
      + "c-14 0-23-8-22-22c-3-2-4-5-4-8z",
    breed.feathers,
  )
  brush.dot(-16.0, -41.0, 3.6, "white")
  brush.dot(-16.8, -41.0, 2.0, ink)
  brush.at(
    -7.0,
    -26.0,
    () => brush.shape("M0 0c5-4 15-3 22-1c-2 12-18 15-22 1z", breed.wing),
    turn: flap,
  )
  if has_ribbon { brush.at(8.0, -41.0, () => draw_ribbon(brush), turn: 0.3) }
}

// The bow is as wide as her body, so that it shows on a small phone.
fn draw_ribbon(brush: Brush) {
  for part in ["M0-2l-14 24l9-2l5-12l5 12l9 2z", "M0 0C-26-32-30 20 0 0C26-32 30 20 0 0z"] {
    brush.fill(part, "#ff3fa4")
    brush.line(part, ink, 1.5)
  }

  brush.dot(0.0, -1.0, 3.5, "white")
}

pub const pennant_type = 22.0

// The word that a hen trails behind her. Its first letter is the one that matters.
pub fn draw_pennant(brush: Brush, word: Str, is_lit: Bool) {
  rest_width = brush.width_of(word[1..], pennant_type)
  brush.line("M22-28q8 5 16 2", ink, 1.5)
  cloth = if is_lit { gold } else { parchment }
  brush.shape("M52-42H{rest_width + 94.0}l-11 16l11 16H52z", cloth)
  brush.blob(53.0, -26.0, 18.0, 18.0, if is_lit { ink } else { gold })
  brush.write(word[..1], 53.0, -26.0, 25.0, if is_lit { gold } else { ink })
  brush.write(word[1..], 74.0 + rest_width / 2.0, -26.0, pennant_type, ink)
}
