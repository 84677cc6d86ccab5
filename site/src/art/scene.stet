// Puts the drawings together, from back to front.
import ../rules/day { Day }
import ./banner { banner_y, draw_banner }
import ./brush { Brush }
import ./land { draw_land }
import ./meadow { draw_runners }
import ./sky { cast_light, draw_sky }
import ./stage { Stage }

pub fn draw_scene(brush: Brush, stage: Stage, day: Day, seconds: F64) {
  hour = 1.0 - F64(day.ms_left) / F64(day.quest.daylight_ms)
  draw_sky(brush, stage, hour, seconds)
  draw_land(brush, stage, day.quest, 0.0, seconds)
  cast_light(brush, stage, hour)
  if day.is_over() { return }

  // Words are drawn after the light, so that they're as easy to read at dusk as at noon.
  draw_runners(brush, stage, day, seconds)
  brush.at(stage.middle(), banner_y(stage), () => draw_banner(brush, stage, day, seconds))
}
