// All that's behind the towers: the night sky, the moon, and the rest of the city in the haze.
import shading { Rgb, Vec2, abs, exp, floor, fract, noise, rgb, sin, smoothstep, step, vec2 }
import ./stage { Stage }

const zenith = rgb(0.002, 0.003, 0.014)
const dusk = rgb(0.02, 0.022, 0.1)
const haze = rgb(0.2, 0.05, 0.08)
const moonlight = rgb(0.95, 0.88, 0.72)
const lamplight = rgb(0.5, 0.25, 0.09)

pub const moon = vec2(-33, -31)
const moon_radius: F32 = 2.3

pub fn color_at(at: Vec2, stage: Stage) -> Rgb {
  height = max(-at.y, 0)
  air = zenith + dusk * exp(height / -20) + haze * exp(height / -8)
  var color = air + moonlight * (starlight(at, stage) * smoothstep(12, 35, height))
  color = with_clouds(with_moon(color, at, stage), at, stage)
  for row in 0..3 { color = with_far_towers(color, air, at, F32(row), stage) }
  color
}

// A number from 0.0 to 1.0 that looks random, and is the same all over one cell of a grid.
fn chance_in(cell: Vec2) -> F32 { noise(cell.map(floor)) }

fn starlight(at: Vec2, stage: Stage) -> F32 {
  cell = at / 1.7
  luck = chance_in(cell)
  spot = vec2(fract(luck * 37), fract(luck * 91)) * 0.8 + 0.1
  distance = (cell.map(fract) - spot).length() * 1.7
  twinkle = 0.75 + sin(stage.time * 1.7 + luck * 400) * 0.25
  stage.cover(distance - 0.035) * luck.powi(7) * twinkle
}

fn with_moon(behind: Rgb, at: Vec2, stage: Stage) -> Rgb {
  from_edge = (at - moon).length() - moon_radius
  seas = smoothstep(0.4, 0.75, noise(at * 0.75) * 0.7 + noise(at * 2.3) * 0.3)
  glow =
    moonlight * (exp(max(from_edge, 0) * -0.9) * 0.05) + dusk * exp(max(from_edge, 0) * -0.2) * 0.5
  (behind + glow).mix(moonlight * (0.85 - seas * 0.3), stage.cover(from_edge))
}

fn with_clouds(behind: Rgb, at: Vec2, stage: Stage) -> Rgb {
  drifted = vec2(at.x * 0.05 - stage.time * 0.012, at.y * 0.28)
  thickness = noise(drifted) * 0.6 + noise(drifted * 2.3) * 0.27 + noise(drifted * 5.7) * 0.13
  lit = dusk * 0.45 + haze * 0.1 + moonlight * (exp((at - moon).length() * -0.22) * 0.25)
  behind.mix(lit, smoothstep(0.52, 0.8, thickness) * smoothstep(-12, -24, at.y) * 0.8)
}

// Row 0 is the farthest, and so the closest in color to the air.
fn with_far_towers(behind: Rgb, air: Rgb, at: Vec2, row: F32, stage: Stage) -> Rgb {
  width = 2.6 + row * 0.9
  along = at.x / width + row * 7.3
  luck = chance_in(vec2(along, row))
  from_middle = abs(fract(along) - 0.5) * width
  roof = (0.35 + luck) * (17 - row * 5) + step(from_middle, fract(luck * 53) * width * 0.3) * 1.1
  inside = stage.cover(max(-at.y - roof, from_middle - width * 0.45))

  pane = at * (3 - row * 0.5)
  is_lit = step(0.86, chance_in(pane)) * step((pane.map(fract) - 0.5).max_abs_component(), 0.26)
  wall = (air * 0.55 + dusk * 0.15) * (1 - row * 0.33)
  behind.mix(wall + lamplight * (is_lit * (0.12 + row * 0.15)), inside)
}
