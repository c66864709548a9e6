// The quay with its crowd, and the river that mirrors the city.
import graphics { RenderPass, Texture }
import shading { Camera2d, Rgb, Rgba, Vec2, abs, exp, floor, fract, noise, rgb, sin, step, vec2 }
import ../layout { waterline }
import ./stage { Stage, to_box }

const deep_water = rgb(0.002, 0.004, 0.014)
const quay_stone = rgb(0.012, 0.009, 0.018)

// The reflection is squashed by this much, so that most of a picture fits on the water.
const foreshortening: F32 = 2.1

pub fn quay_at(at: Vec2, stage: Stage) -> Rgba {
  curb = stage.cover(abs(at.y - 0.08) - 0.06)
  (quay_stone * (0.4 + curb * 4)).with_alpha(stage.cover(min(-at.y, to_onlooker(at, stage))))
}

// The crowd sways as it waits, and jumps for joy at each picture.
fn to_onlooker(at: Vec2, stage: Stage) -> F32 {
  place = at.x / 0.42
  luck = noise(vec2(floor(place), 5))
  jump = abs(sin(stage.time * 6 + luck * 90)) * stage.flare * 0.22
  sway = sin(stage.time + luck * 50) * 0.05
  from_head = vec2((fract(place) - 0.5) * 0.42 + sway, at.y + 0.36 + fract(luck * 17) * 0.22 + jump)
  body = to_box(from_head - vec2(0, 0.38), 0.11, 0.29, corner: 0.09)
  min(from_head.length() - 0.08, body) + step(0.6, luck)
}

// `above` is a picture of all that's above the water, as the same camera sees it.
pub fn color_at(at: Vec2, above: Texture, camera: Camera2d, stage: Stage) -> Rgb {
  depth = max(at.y - waterline, 0)
  surface = vec2(at.x / (1.2 + depth * 0.12), (depth + 0.5).sqrt() * 14)
  ripple = noise(surface - vec2(0.2, 0.9) * stage.time)
    + noise(surface * 2.1 + vec2(0.5, 0.6) * stage.time)
    - 1
  mirrored = vec2(
    at.x + ripple * (0.25 + depth * 0.14),
    waterline - depth * foreshortening * (1 + ripple * 0.07),
  )

  // Each light is smeared over the width of a window, which hides the frames.
  var reflected = rgb(0, 0, 0)
  for k in 0..8 {
    nearby = mirrored + (vec2(F32(k), F32(k * 3 % 8)) - 3.5) / 8
    reflected += above.sample((nearby - camera.top_left) / camera.size).rgb()
  }

  // The reflection is fainter between pictures, when lanterns are afloat on it.
  deep_water + reflected * ((0.028 + stage.flare * 0.027) * exp(depth * -0.09) * (1 + ripple * 0.6))
}
