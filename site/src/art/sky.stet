// The sky, which is also the game's clock. An `hour` runs from 0 at dawn to 1 at sunset, and on to
// `nightfall`.
import browser
import math { pi }
import ./brush { Brush, mix, scatter, wrap }
import ./stage { Stage }

pub const nightfall = 1.15

// The colors overhead, partway down and at the horizon, and the color of the light that falls on
// everything.
data Light { hour: F64, top: Int, middle: Int, bottom: Int, tint: Int }

const lights = [
  Light { hour: 0.0, top: 0x6cb8f0, middle: 0xb9e2f7, bottom: 0xffedc4, tint: 0xfffaf2 },
  Light { hour: 0.35, top: 0x56aef0, middle: 0x9fd6f8, bottom: 0xd3f0fb, tint: 0xffffff },
  Light { hour: 0.7, top: 0x62a5e0, middle: 0xb4d8f0, bottom: 0xffe9b8, tint: 0xfff5e2 },
  Light { hour: 0.88, top: 0x7a80c8, middle: 0xe3afb8, bottom: 0xffb566, tint: 0xffd9b4 },
  Light { hour: 1.0, top: 0x5b4aa0, middle: 0xd0709a, bottom: 0xff8455, tint: 0xe9aca4 },
  Light { hour: nightfall, top: 0x27255f, middle: 0x74469a, bottom: 0xff8f6b, tint: 0x8f86bd },
]

fn color_at(hour: F64, part: fn(Light) -> Int) -> Text {
  next = lights[1..].find_where(light => hour <= light.hour) else (lights.size - 2)
  (before, after) = (lights[next], lights[next + 1])
  share = (hour - before.hour) / (after.hour - before.hour)
  channels = [16, 8, 0].map(shift => {
    mix(F64((part(before) >> shift) & 255), F64((part(after) >> shift) & 255), share).to_fixed(0)
  })

  "rgb({channels.join(" ")})"
}

// The sun crosses from left to right, and is halfway behind the hills at sunset.
pub fn sun_place(stage: Stage, hour: F64) -> (F64, F64) {
  climb = (pi * mix(0.1, 1.0, hour)).sin()
  (stage.width * mix(0.06, 0.74, hour), mix(stage.horizon() - 24.0, 64.0, climb))
}

pub fn draw_sky(brush: Brush, stage: Stage, hour: F64, seconds: F64) {
  wash = brush.pen.create_linear_gradient(0, 0, 0, stage.horizon())
  wash.add_color_stop(0, color_at(hour, light => light.top))
  wash.add_color_stop(0.6, color_at(hour, light => light.middle))
  wash.add_color_stop(1, color_at(hour, light => light.bottom))
  brush.pen.fill_style = wash
  brush.pen.fill_rect(0, 0, stage.width, stage.height)

  night = ((hour - 0.95) / (nightfall - 0.95)).clamp(0.0, 1.0)
  brush.at(0.0, 0.0, () => draw_clouds(brush, stage, seconds), opacity: 0.75 * (1.0 - night))
  if night > 0.0 {
    brush.at(0.0, 0.0, () => draw_stars(brush, stage, seconds), opacity: night)
  }

  (x, y) = sun_place(stage, hour)
  brush.glow(x, y, 170.0, "255 226 140", 0.8)
  brush.dot(x, y, 36.0, "#fff0a0")
}

fn draw_clouds(brush: Brush, stage: Stage, seconds: F64) {
  for cloud in 0..6 {
    drift = seconds * mix(3.0, 9.0, scatter(cloud, 1))
    span = stage.width + 300.0
    x = wrap(span * F64(cloud) / 6.0 + drift, span) - 200.0
    y = mix(70.0, stage.horizon() - 90.0, scatter(cloud, 2))
    puff = "M0 0a20 20 0 0 1 18-28a30 30 0 0 1 54-10a24 24 0 0 1 38 14a13 13 0 0 1 6 24z"
    brush.at(x, y, () => brush.fill(puff, "white"), scale: mix(0.7, 1.3, scatter(cloud, 3)))
  }
}

fn draw_stars(brush: Brush, stage: Stage, seconds: F64) {
  for star in 0..60 {
    twinkle = 1.3 + 0.6 * (seconds * 2.0 + F64(star)).sin()
    brush.dot(
      stage.width * scatter(star, 4),
      stage.horizon() * 0.7 * scatter(star, 5),
      twinkle,
      "white",
    )
  }
}

// Colors everything that has been drawn so far by the light of this hour.
pub fn cast_light(brush: Brush, stage: Stage, hour: F64) {
  brush.pen.global_composite_operation = :multiply
  brush.pen.fill_style = color_at(hour, light => light.tint)
  brush.pen.fill_rect(0, 0, stage.width, stage.height)
  brush.pen.global_composite_operation = :source_over
}
