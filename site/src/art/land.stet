// The hills, the village and the road. Each quest has a country of its own.
import browser
import ../rules/quests { Quest }
import ./brush { Brush, mix, scatter, wrap }
import ./stage { Stage }

table Country | far: Str  | hill: Str | meadow: Str | tuft: Str | leaves: Str {
  summer      | "#a3cdb0" | "#8cc46c" | "#74b354"   | "#5c9c45" | "#4d9450"
  autumn      | "#d3b9a0" | "#d9b95e" | "#b9ad4e"   | "#99903c" | "#d2692f"
  highland    | "#a9bbd0" | "#7fae9c" | "#639c80"   | "#4d856c" | "#3a6f66"
}

table country_of(quest: Quest) -> Country {
  :troll  => :summer
  :wizard => :autumn
  :dragon => :highland
}

// `travel` is how far the hero has gone, which slides the roadside past.
pub fn draw_land(brush: Brush, stage: Stage, quest: Quest, travel: F64, seconds: F64) {
  country = country_of(quest)
  if country == :highland { draw_peaks(brush, stage) }
  draw_ridge(brush, stage, stage.horizon() - 14.0, 22.0, 150.0, country.far)
  draw_ridge(brush, stage, stage.horizon() + 22.0, 12.0, 210.0, country.hill)
  draw_village(brush, stage, country, seconds)
  if quest.is_misty { draw_mist(brush, stage, seconds) }
  brush.box(0.0, stage.road() - 30.0, stage.width, stage.height, 0.0, country.meadow)
  draw_road(brush, stage, travel)
  draw_flowers(brush, stage, country, travel)
}

fn draw_ridge(brush: Brush, stage: Stage, y: F64, height: F64, length: F64, color: Str) {
  brush.pen.begin_path()
  brush.pen.move_to(0, stage.height)
  for step in 0..=60 {
    x = stage.width * F64(step) / 60.0
    wave = ((x - stage.width * 0.74) / length).cos() + 0.3 * (x / length * 2.3).sin()
    brush.pen.line_to(x, y + height * (wave - 0.6))
  }

  brush.pen.line_to(stage.width, stage.height)
  brush.pen.fill_style = color
  brush.pen.fill()
}

fn draw_peaks(brush: Brush, stage: Stage) {
  for (across, scale) in [(0.2, 0.8), (0.34, 1.05), (0.47, 0.7), (0.97, 1.2)] {
    brush.at(stage.width * across, stage.horizon() + 10.0, () => {
      brush.fill("M-150 0L0-140L150 0z", "#93a5c4")
      brush.fill("M0-140l45 42l-22-6l-14 16l-16-18l-20 12l-14-8z", "#f1f5fb")
    }, scale: scale)
  }
}

fn draw_mist(brush: Brush, stage: Stage, seconds: F64) {
  span = stage.width + 400.0
  for wisp in 0..9 {
    x = wrap(span * F64(wisp) / 9.0 - seconds * mix(5.0, 14.0, scatter(wisp, 10)), span) - 200.0
    y = stage.horizon() + mix(-36.0, 40.0, scatter(wisp, 11))
    brush.line("M{x} {y}h150M{x + 60.0} {y - 15.0}h130", "rgb(255 255 255 / 0.36)", 20.0)
  }
}

fn draw_village(brush: Brush, stage: Stage, country: Country, seconds: F64) {
  ground = stage.horizon() + 40.0
  spread = min(stage.width / 1100.0, 1.2)
  for (x, y) in [(22.0, 0.0), (205.0, -12.0), (690.0, 0.0), (728.0, 6.0)] {
    brush.at(x * spread, ground + y, () => draw_tree(brush, country))
  }

  brush.at(345.0 * spread, ground - 10.0, () => draw_windmill(brush, seconds))
  for (x, y, roof) in [(150.0, -4.0, "#c99a4e"), (85.0, 8.0, "#c4573f"), (270.0, 6.0, "#a9694a")] {
    brush.at(x * spread, ground + y, () => draw_cottage(brush, roof))
  }
}

fn draw_tree(brush: Brush, country: Country) {
  brush.line("M0 0V-24", "#7a5638", 6.0)
  for (x, y) in [(-12.0, -30.0), (12.0, -31.0), (0.0, -45.0)] {
    brush.dot(x, y, 16.0, country.leaves)
  }
}

fn draw_cottage(brush: Brush, roof: Str) {
  brush.fill("M-28 0V-32H28V0z", "#fbefd5")
  brush.fill("M12-40V-62H20V-40z", "#9a8575")
  brush.fill("M-35-29L-20-55H20L35-29z", roof)
  brush.fill("M-17 0V-15a6 6 0 0 1 12 0V0z", "#7a5638")
  brush.box(6.0, -22.0, 13.0, 12.0, 2.0, "#f3b73d")
}

fn draw_windmill(brush: Brush, seconds: F64) {
  brush.fill("M-20 0L-12-62H12L20 0z", "#f1e2c4")
  brush.fill("M-16-60L0-80L16-60zM-5 0V-12a5 5 0 0 1 10 0V0z", "#a9694a")
  for sail in 0..4 {
    brush.at(
      0.0,
      -62.0,
      () => {
        brush.fill("M0-12h11v-34h-11z", "#fffaf0")
        brush.line("M0 0V-47", "#7a5638", 2.5)
      },
      turn: seconds * 0.5 + F64(sail) * 1.5708,
    )
  }
}

fn draw_road(brush: Brush, stage: Stage, travel: F64) {
  top = stage.road() - 22.0
  brush.line("M0 {top - 20.0}H{stage.width}M0 {top - 10.0}H{stage.width}", "#b48c5c", 3.5)
  var post = wrap(-travel * 0.8, 70.0) - 70.0
  while post < stage.width {
    brush.box(post, top - 28.0, 7.0, 26.0, 3.0, "#9c744a")
    post += 70.0
  }

  brush.box(0.0, top, stage.width, 44.0, 0.0, "#ebcf9a")
  brush.box(0.0, top + 40.0, stage.width, 4.0, 0.0, "#d6b57c")
  for pebble in 0..24 {
    x = wrap(stage.width * scatter(pebble, 6) - travel, stage.width)
    brush.oval(x, top + mix(6.0, 35.0, scatter(pebble, 7)), 4.5, 2.0, "#d6b57c")
  }
}

fn draw_flowers(brush: Brush, stage: Stage, country: Country, travel: F64) {
  for plant in 0..44 {
    nearness = scatter(plant, 8)
    x = wrap(stage.width * scatter(plant, 9) - travel * (1.0 + nearness * 0.5), stage.width)
    y = mix(stage.road() + 40.0, stage.height, nearness)
    brush.line("M{x} {y}l-5-8M{x} {y}v-11M{x} {y}l5-8", country.tuft, 2.0)
    if plant % 3 == 0 {
      brush.dot(x, y - 13.0, 3.2, if plant % 2 == 0 { "#fff6df" } else { "#ffd95e" })
    }
  }
}
