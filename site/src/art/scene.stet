// Puts the drawings together, from back to front.
import ../rules/day { Day }
import ../rules/sight { Sight }
import ../rules/taunts { taunt }
import ./banner {
  banner_bottom, banner_y, draw_banner, draw_last_word, draw_stumble, highest_banner_y,
}
import ./brush { Brush, mix }
import ./camp { draw_camp }
import ./foes { Mood, draw_foe, draw_speech }
import ./fox { draw_fox }
import ./hen { draw_pennant }
import ./land { draw_land }
import ./lettering { Lettering }
import ./meadow { draw_parade, draw_runners }
import ./motion { Motion }
import ./road { draw_chase, draw_payout, hero_x }
import ./sky { cast_light, draw_sky, nightfall }
import ./stage { Stage }

pub fn draw_title_scene(brush: Brush, stage: Stage, day: Day, motion: Motion) {
  draw_world(brush, stage, day, motion)
  draw_parade(brush, stage, motion.seconds)
}

pub fn draw_scene(brush: Brush, stage: Stage, day: Day, motion: Motion) {
  // Only these write on the canvas, and none of them is given a word that's hidden.
  claim never uses Lettering except [
    draw_banner,
    draw_pennant,
    draw_last_word,
    draw_speech,
    draw_stumble,
    draw_payout,
  ]
  claim before draw_banner(_, _, sight, _) { not day.is_over() and sight == Sight(day) }
  claim before draw_pennant(_, word, _) {
    any hen in day.yard.chickens { hen.word == word }
  }

  claim before draw_last_word(_, _, _) { day.is_over() }
  claim if not day.is_over() { draw_banner called }

  draw_world(brush, stage, day, motion)
  if day.is_over() {
    draw_evening(brush, stage, day, motion)
  } else {
    draw_words(brush, stage, day, motion)
  }
}

fn draw_world(brush: Brush, stage: Stage, day: Day, motion: Motion) {
  // However early the day is won, the sun hurries down for the bard.
  hour = mix(1.0 - F64(day.ms_left) / F64(day.quest.daylight_ms), nightfall, motion.dusk(0.3, 2.6))
  draw_sky(brush, stage, hour, motion.seconds)
  draw_land(
    brush,
    stage,
    day.quest,
    if motion.is_calm { 0.0 } else { motion.travel },
    motion.seconds,
  )
  draw_waiting_foe(brush, stage, day, motion)
  brush.at(hero_x(stage, motion), stage.road(), () => {
    draw_chase(brush, stage, day, motion)
  }, opacity: 1.0 - motion.dusk(2.0, 2.5))

  cast_light(brush, stage, hour)
}

fn draw_waiting_foe(brush: Brush, stage: Stage, day: Day, motion: Motion) {
  (x, y) = stage.lair()
  fall = if day.is_won() { motion.dusk(0.2, 0.8) } else { 0.0 }
  brush.at(
    x - 70.0 * fall,
    y - 34.0 * fall,
    () => draw_foe(brush, day.quest, mood_of(day), motion.seconds),
    turn: 1.5 * fall,
    opacity: 1.0 - motion.dusk(2.0, 2.5),
  )
}

fn mood_of(day: Day) -> Mood {
  if day.is_won() { return :toppled }
  if day.is_over() { return :asleep }
  if day.errands.depth() == 0 { :fierce } else { :bored }
}

// Words are drawn after the light, so that they're as easy to read at dusk as at noon.
fn draw_words(brush: Brush, stage: Stage, day: Day, motion: Motion) {
  // On a short stage the foe's speech moves down, out from behind the banner.
  (lair_x, lair_y) = stage.lair()
  speech_y = max(lair_y - 112.0, banner_bottom(stage, day.chicken_in_reach() is not none) + 31.0)
  brush.at(lair_x - 82.0, speech_y, () => draw_speech(brush, taunt(day)))
  draw_runners(brush, stage, day, motion.seconds)
  for payout in motion.payouts {
    brush.at(hero_x(stage, motion), stage.road(), () => draw_payout(brush, payout, motion.seconds))
  }

  (x, y) = banner_jolt(stage, day, motion)
  brush.at(stage.middle() + x, banner_y(stage) + y, () => {
    brush.at(
      0.0,
      0.0,
      () => draw_stumble(brush, motion.was_stumble_charged),
      opacity: motion.shake * 12.0,
    )
    draw_banner(brush, stage, Sight(day), motion.seconds)
  })
}

// A resumed word comes down from the pile, a new one comes up from the meadow, and either shakes at
// a stumble.
fn banner_jolt(stage: Stage, day: Day, motion: Motion) -> (F64, F64) {
  if motion.is_calm { return (0.0, 0.0) }
  shake = 12.0 * motion.shake * (motion.seconds * 55.0).sin()
  headroom = min(banner_y(stage) - highest_banner_y(stage), 26.0)
  (shake, motion.drop * (if day.is_from_memory { -headroom } else { 26.0 }))
}

fn draw_evening(brush: Brush, stage: Stage, day: Day, motion: Motion) {
  said: Str? = if day.is_won() { some(day.heroic_word) } else { none }
  brush.at(
    stage.middle(),
    banner_y(stage),
    () => draw_last_word(brush, stage, said),
    scale: mix(0.7, 1.0, motion.dusk(0.0, 0.3)),
    turn: -0.04,
    opacity: 1.0 - motion.dusk(2.2, 2.7),
  )
  if not day.is_won() and day.eggs > 0 {
    fox_x = stage.width + 70.0 - 110.0 * (motion.seconds_since_day - 2.5)
    brush.at(fox_x, stage.road() - 6.0, () => draw_fox(brush, motion.seconds))
  }

  (x, y) = stage.campfire()
  brush.at(x, y, () => draw_camp(brush, day, motion.seconds), opacity: motion.dusk(2.3, 3.0))
}
