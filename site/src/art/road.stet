// The chase along the road: the hen ahead, the hero, and the hens that have been caught.
import math { tau }
import ../rules/day { Day }
import ../rules/orders { wears_ribbon }
import ../rules/villagers { owner_of }
import ./brush { Brush, gold, ink, mix, scatter }
import ./hen { Gait, draw_hen }
import ./hero { Gear, draw_hero }
import ./motion { Motion, Payout, facing, payout_seconds }
import ./stage { Stage }

pub fn hero_x(stage: Stage, motion: Motion) -> F64 {
  stage.width * mix(0.38, 0.56, motion.progress)
}

// Draws with the origin at the hero's feet.
pub fn draw_chase(brush: Brush, stage: Stage, day: Day, motion: Motion) {
  caught = day.caught_words()
  for place, offset in motion.followers {
    owner = owner_of(caught[place])
    has_ribbon = wears_ribbon(caught[place], day)
    gait = if motion.is_running() { Gait.running } else { Gait.sitting }
    seconds = motion.seconds + F64(place)
    brush.at(
      offset,
      4.0,
      () => draw_hen(brush, owner, gait, seconds, has_ribbon: has_ribbon),
      scale: 0.68,
      facing: -facing(day),
    )
  }

  depth = day.errands.depth()
  if depth > 0 {
    owner = owner_of(day.errands.stack[depth].word)
    has_ribbon = wears_ribbon(day.errands.stack[depth].word, day)
    lead = 60.0 + stage.width * 0.19 * motion.gap
    brush.at(
      -lead,
      6.0,
      () => draw_hen(brush, owner, :flapping, motion.seconds, has_ribbon: has_ribbon),
    )
  }

  gear = if depth > 0 { Gear.net } else { Gear.sword }
  is_running = motion.is_running()
  brush.at(
    0.0,
    6.0,
    () => draw_hero(brush, gear, is_running, motion.seconds),
    turn: motion.shake * 0.5,
    facing: facing(day),
  )
}

// A puff of feathers where a hen was caught, and what she paid.
pub fn draw_payout(brush: Brush, payout: Payout, seconds: F64) {
  age = (seconds - payout.time) / payout_seconds
  spread = 1.0 - (-age * 6.0).exp()
  brush.at(-70.0, -30.0, () => {
    for feather in 0..12 {
      angle = tau * F64(feather) / 12.0
      reach = spread * mix(40.0, 100.0, scatter(feather, payout.eggs))
      (x, y) = (angle.cos() * reach, angle.sin() * reach * 0.7 + age * age * 40.0)
      brush.at(
        x,
        y,
        () => brush.fill("M-10 0q10-9 20 0q-10 7-20 0z", "white"),
        turn: angle + age * 5.0,
      )
    }

    label = "+{payout.eggs}"
    width = brush.width_of(label, 28.0) + 24.0
    brush.card(-width / 2.0, -20.0 - 60.0 * spread, width, 40.0, 20.0, gold)
    brush.write(label, 0.0, 1.0 - 60.0 * spread, 28.0, ink)
  }, opacity: (1.0 - age) * 3.0)
}
