// The fox, who trots off to the left with the eggs of a day that wasn't finished.
import ./brush { Brush, ink, parchment }

const fur = "#ee7b30"

pub fn draw_fox(brush: Brush, seconds: F64) {
  stride = 9.0 * (seconds * 11.0).sin()
  brush.line(
    "M-16-18l{stride} 18M-12-18l{-stride} 18M18-18l{-stride} 18M22-18l{stride} 18",
    ink,
    4.5,
  )
  brush.at(24.0, -30.0, () => {
    brush.shape("M0 0q16-26 50-18q-14 32-50 22z", fur)
    brush.shape("M50-18q-5 12-13 17q-6-8-4-18q8-1 17 1z", parchment)
  }, turn: stride * 0.015)

  brush.blob(2.0, -28.0, 28.0, 14.0, fur)
  brush.shape("M-38-54l2-18l10 12l10-10l0 20q2 20-16 18L-58-42z", fur)
  brush.dot(-58.0, -42.0, 3.5, ink)
  brush.line("M-41-48l7-2", ink, 2.5)
  brush.at(-50.0, -38.0, () => {
    brush.line("M-13 18Q0-14 13 18", ink, 2.0)
    for x in [-7.0, 6.0] { brush.blob(x, 16.0, 5.5, 7.0, parchment) }
    brush.shape("M-15 18h30l-4 14h-22z", "#c99a4e")
  }, turn: stride * 0.02)
}
