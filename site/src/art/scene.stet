// Puts the drawings together, from back to front.
import ../rules/day { Day }
import ../rules/taunts { taunt }
import ./banner { banner_y, draw_banner }
import ./brush { Brush }
import ./foes { Mood, draw_foe, draw_speech }
import ./land { draw_land }
import ./meadow { draw_runners }
import ./motion { Motion }
import ./road { draw_chase, draw_payout, hero_x }
import ./sky { cast_light, draw_sky }
import ./stage { Stage }

pub fn draw_scene(brush: Brush, stage: Stage, day: Day, motion: Motion) {
  hour = 1.0 - F64(day.ms_left) / F64(day.quest.daylight_ms)
  draw_sky(brush, stage, hour, motion.seconds)
  draw_land(brush, stage, day.quest, motion.travel, motion.seconds)
  (x, y) = stage.lair()
  mood = if day.errands.depth() == 0 { Mood.fierce } else { Mood.bored }
  brush.at(x, y, () => draw_foe(brush, day.quest, mood, motion.seconds))
  brush.at(hero_x(stage, motion), stage.road(), () => draw_chase(brush, stage, day, motion))
  cast_light(brush, stage, hour)
  if not day.is_over() { draw_words(brush, stage, day, motion) }
}

// Words are drawn after the light, so that they're as easy to read at dusk as at noon.
fn draw_words(brush: Brush, stage: Stage, day: Day, motion: Motion) {
  (lair_x, lair_y) = stage.lair()
  brush.at(lair_x - 82.0, lair_y - 112.0, () => draw_speech(brush, taunt(day)))
  draw_runners(brush, stage, day, motion.seconds)
  for payout in motion.payouts {
    brush.at(hero_x(stage, motion), stage.road(), () => draw_payout(brush, payout, motion.seconds))
  }

  x = stage.middle() + 12.0 * motion.shake * (motion.seconds * 55.0).sin()

  // A resumed word comes down from the pile, and a new one comes up from the meadow.
  y = banner_y(stage) + motion.drop * (if day.is_from_memory { -26.0 } else { 26.0 })
  brush.at(x, y, () => draw_banner(brush, stage, day, motion.seconds))
}
