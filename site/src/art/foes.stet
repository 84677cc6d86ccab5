// The foes, who stand on the origin, face left, and wait.
import ../rules/quests { Quest }
import ./brush { Brush, gold, ink, parchment }

pub type Mood = fierce | bored | asleep | toppled

pub fn draw_foe(brush: Brush, quest: Quest, mood: Mood, seconds: F64) {
  sway = if mood == :toppled { 0.0 } else { (seconds * 2.0).sin() }
  match quest {
    :troll => draw_troll(brush, mood, sway)
    :wizard => draw_wizard(brush, mood, sway)
    :dragon => draw_dragon(brush, mood, sway)
  }
}

fn draw_troll(brush: Brush, mood: Mood, sway: F64) {
  skin = "#8fa98a"
  brush.limb("M-18-30v22h-10M20-30v22h10", skin, 17.0)
  brush.at(-52.0, -66.0, () => {
    brush.shape("M-4 12L-14-52q0-16 14-16t14 16L4 12z", "#a97b4a")
    brush.line("M-5-50v12M5-40v12", "#7a5638", 2.5)
  }, turn: sway * 0.14 - 0.25)

  brush.limb("M-28-88q-10 22-24 22M32-88q22 18 16 46", skin, 16.0)
  brush.blob(0.0, -66.0, 42.0, 46.0, skin)
  brush.shape("M-41-52q41 14 82 0l-4 30l-13-6l-11 11l-13-9l-13 9l-11-11l-13 6z", "#8a5d3b")
  brush.at(-4.0, -112.0 + sway * 1.5, () => {
    brush.shape("M-24-8l-18-10q0 22 18 22zM24-8l18-10q0 22-18 22z", skin)
    brush.shape("M-12-22l-4-16l10 8l5-14l6 14l10-8l-3 16z", "#d2692f")
    brush.blob(0.0, 0.0, 30.0, 26.0, skin)
    brush.line("M-19 15q17-4 35 0", ink, 2.5)
    brush.shape("M-19 15l1-11l6 10zM16 15l-1-11l-6 10z", parchment)
    draw_eyes(brush, mood, -2.0, -9.0)
    brush.blob(-3.0, 2.0, 8.0, 7.0, "#7a9476")
  })
}

fn draw_wizard(brush: Brush, mood: Mood, sway: F64) {
  robe = "#6a4bb0"
  brush.limb("M-48 0V-124", "#a97b4a", 4.0)
  brush.glow(-48.0, -134.0, 36.0 + sway * 8.0, "140 255 230", 0.9)
  brush.blob(-48.0, -134.0, 11.0, 11.0, "#9dffe6")
  brush.shape("M-18-92h36L40 0q-40 8-76 0z", robe)
  brush.shape("M-14-90L-42-78l2 24L-12-66z", robe)
  brush.blob(-47.0, -70.0, 7.0, 7.0, "#f3c9a5")
  for (x, y) in [(18.0, -22.0), (-16.0, -14.0), (20.0, -50.0), (2.0, -8.0)] {
    brush.dot(x, y, 3.0, gold)
  }

  brush.at(0.0, -102.0 + sway * 1.5, () => {
    brush.blob(0.0, 0.0, 23.0, 21.0, "#f3c9a5")
    brush.shape("M-22 4q20 10 44 0q2 36-18 48q-2 12-14 16q4-10 0-18q-14-16-12-46z", "#f4f1ec")
    draw_eyes(brush, mood, -2.0, -3.0)
    brush.blob(-4.0, 8.0, 6.0, 5.0, "#eaa98a")
    brush.shape("M-22-18Q-8-56 8-66q16-2 26 14q-12-4-18 0L22-18z", robe)
    brush.blob(0.0, -19.0, 36.0, 6.0, robe)
    brush.dot(2.0, -40.0, 4.0, gold)
  })
}

fn draw_dragon(brush: Brush, mood: Mood, sway: F64) {
  scales = "#d8573f"
  brush.shape("M30-8q56 10 52-44l10 4l-10-26l-18 20l9 1q-4 22-40 14z", scales)
  brush.at(14.0, -76.0, () => {
    brush.shape("M0 0L20-72L78-40q-18 4-16 20q-18-4-22 12q-18-6-24 14z", "#f0906a")
    brush.line("M20-72L62-20M20-72L40-8", ink, 2.0)
  }, turn: sway * 0.14)

  brush.shape("M-34-120q-2 30-8 52Q-52 0 4 0q52 0 44-44Q42-76 10-90q-8-12-6-34z", scales)
  brush.fill("M-32-104q-2 20-8 37Q-48-8-8-2q12-40-10-102z", "#ffdf9e")
  brush.line("M-37-76h25M-41-58h34M-40-40h35M-32-22h27", "#e0ac5c", 2.0)
  brush.shape("M40-26q-4-24-24-18t-6 32q-16 0-16 13h38q12-8 8-27z", scales)
  brush.at(-18.0, -130.0 + sway * 2.0, () => {
    brush.shape("M-2-20q2-16 14-22q-2 12 0 24zM12-16q10-14 24-14q-8 10-14 24z", parchment)
    brush.shape("M-22-10q4-16 24-14q24 2 24 24q0 22-26 22h-40q-16-2-16-16q0-16 16-17z", scales)
    brush.line("M-54 11h42q6 0 8-4M-46-2h3", ink, 2.5)
    brush.fill("M-42 12l4 7l4-7zM-26 12l4 7l4-7z", "white")
    draw_eyes(brush, mood, -4.0, -8.0)
  })
}

fn draw_eyes(brush: Brush, mood: Mood, x: F64, y: F64) {
  for side in [-1.0, 1.0] {
    brush.at(
      x + side * 10.0,
      y,
      () => match mood {
        :fierce => {
          brush.dot(0.0, 0.0, 6.0, "white")
          brush.dot(-side * 2.0, 1.0, 2.8, ink)
          brush.line("M-7-3L7-9", ink, 3.5)
        }
        :bored => {
          brush.fill("M-6-1h12a6 6 0 0 1-12 0z", "white")
          brush.dot(-side * 2.0, 1.5, 2.6, ink)
          brush.line("M-7-1H7", ink, 3.0)
        }
        :asleep => brush.line("M-6 0q6 6 12 0", ink, 2.5)
        :toppled => brush.line("M-4-4l8 8M4-4l-8 8", ink, 2.5)
      },
      facing: side,
    )
  }
}

// Draws a speech bubble whose tail ends at the origin.
pub fn draw_speech(brush: Brush, words: Literal) {
  width = brush.width_of(words, 16.0) + 26.0
  brush.card(-12.0 - width, -24.0, width, 34.0, 14.0, "white")
  brush.fill("M-15-12L1 0L-17 2z", "white")
  brush.line("M-12-10L1 0L-15 3", ink, 2.5)
  brush.write(words, -12.0 - width / 2.0, -6.0, 16.0, ink)
}
