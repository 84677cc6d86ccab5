// The chickens that run through the meadow, from right to left.
import ../rules/day { Day }
import ../rules/errands { Word }
import ../rules/orders { wears_ribbon }
import ../rules/villagers { owner_of }
import ./brush { Brush, mix, wrap }
import ./hen { Gait, draw_hen, draw_pennant, pennant_type }
import ./stage { Stage }

fn pennant_zoom(stage: Stage) -> F64 { stage.zoom(pennant_type, 11.0) }

// Where a chicken is, when it has run this share of the way. It bursts in, so that its word can be
// read at once, and then settles to a trot.
pub fn runner_place(stage: Stage, lane: Int, share: F64) -> (F64, F64) {
  trot = mix(stage.width - 250.0 * pennant_zoom(stage), -10.0, share)
  entrance = 300.0 * (-share * 40.0).exp()
  (trot + entrance, stage.road() + 76.0 + 54.0 * F64(lane))
}

pub fn draw_runners(brush: Brush, stage: Stage, day: Day, seconds: F64) {
  for chicken in day.yard.chickens.sorted_by(chicken => chicken.lane) {
    share = F64(chicken.run_ms) / F64(day.quest.crossing_ms)
    is_lit = day.chicken_in_reach() == chicken
    has_ribbon = wears_ribbon(chicken.word, day)
    draw_runner(
      brush,
      stage,
      chicken.word,
      chicken.lane,
      share,
      is_lit,
      seconds,
      has_ribbon: has_ribbon,
    )
  }
}

// The title's own hens, who run round and round.
pub fn draw_parade(brush: Brush, stage: Stage, seconds: F64) {
  parade: List<Word> = ["goose", "scone", "noodle"]
  for lane, word in parade {
    share = wrap(seconds / 14.0 + 0.62 - 0.24 * F64(lane), 1.0)
    draw_runner(brush, stage, word, lane, share, false, seconds)
  }
}

fn draw_runner(
  brush: Brush,
  stage: Stage,
  word: Word,
  lane: Int,
  share: F64,
  is_lit: Bool,
  seconds: F64,
  has_ribbon: Bool = false,
) {
  (x, y) = runner_place(stage, lane, share)
  brush.at(x, y, () => {
    if is_lit { brush.glow(10.0, -26.0, 90.0, "255 240 150", 0.9) }

    // However large the pennant is, its string stays tied to her tail.
    zoom = pennant_zoom(stage)
    (shift_x, shift_y) = (22.0 * (1.0 - zoom), -28.0 * (1.0 - zoom))
    brush.at(shift_x, shift_y, () => draw_pennant(brush, word, is_lit), scale: zoom)
    gait = if is_lit { Gait.flapping } else { Gait.running }
    draw_hen(brush, owner_of(word), gait, seconds + F64(lane), has_ribbon: has_ribbon)
  }, opacity: (1.0 - share) * 16.0)
}
