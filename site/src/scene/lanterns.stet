// Paper lanterns.
import gpu
import graphics { RenderPass }
import shading {
  Quad, Rgb, Rgba, Vec2, abs, cos, direction, exp, rgb, saturate, smoothstep, sqrt, vec2,
}
import ../layout
import ../rules/color { Color }
import ../rules/show { Show }
import ../rules/skyline { WindowId }
import ./stage { Stage, light_of, to_box }

const radius: F32 = 0.3
const flame = rgb(1, 0.75, 0.4)
const lacquer = rgb(0.04, 0.016, 0.006)

// A lantern's halo reaches this many times as far as its paper.
const halo: F32 = 2.4

pub data Lantern { at: Vec2, light: Rgb, tilt: F32 = 0, scale: F32 = 1, opacity: F32 = 1 }

// The lanterns in the towers, and those that are on their way in from a street door.
pub fn indoors(show: Show, stage: Stage) -> List<Lantern> {
  var found = List<Lantern>()
  for window in skyline.windows {
    here = layout.center_of(window)
    if show.lanterns[window] is some(color) {
      found.push(carried(color, here, destination(show, window), stage))
    }

    if show.entering(window) is some(color) {
      found.push(carried(color, layout.street_door(window), here, stage))
    }
  }

  found
}

fn destination(show: Show, window: WindowId) -> Vec2 {
  match show.next_move(window) {
    some(:to(next)) => layout.center_of(next)
    some(:out) => layout.roof_door(window)
    else => layout.center_of(window)
  }
}

// A lantern that's handed sideways makes a little hop, and swings behind the hand.
fn carried(color: Color, from: Vec2, to: Vec2, stage: Stage) -> Lantern {
  swing = (to.x - from.x) * stage.stride * (1 - stage.stride)
  at = from.mix(to, stage.stride) - vec2(0, abs(swing) * 0.5)
  Lantern { at, light: light_of(color), tilt: swing * -1.2 }
}

pub fn draw(edit pass: RenderPass, lanterns: [Lantern], stage: Stage) {
  pass.draw_quads(
    gpu.Buffer.of(lanterns),
    :premultiplied,
    lantern => Quad.square(lantern.at, radius * halo * lantern.scale),
    (pixel, lantern) => lantern.color_at(pixel.position_2d(), stage),
  )
}

fn Lantern.color_at(self, point: Vec2, stage: Stage) -> Rgba {
  size = radius * @scale
  at = ((point - @at) / size).rotate(direction(@tilt))
  from_flame = (at * vec2(1, 1.08)).length()
  paper = stage.cover((from_flame - 1) * size)
  fittings = stage.cover(min(to_box(at, 0.42, 1.08), to_box(at - vec2(0, 1.2), 0.07, 0.25)) * size)
  solid = max(paper, fittings)

  // The ribs would only shimmer when a lantern is a few pixels wide.
  ribs =
    cos(at.x / sqrt(max(1 - at.y * at.y, 0.05)) * 12) * smoothstep(0.2, 0.06, stage.pixel / size)
  brightness = max(@light.r, max(@light.g, @light.b))
  lit = @light * (1.15 - from_flame * from_flame * 0.6 + ribs * 0.09)
    + flame * (exp(from_flame * from_flame * -7) * brightness * 0.09)
  glow = @light * (saturate(1 - from_flame / halo).powi(2) * 0.45)
  (glow.mix(lacquer, fittings).mix(lit, paper)).with_alpha(solid) * @opacity
}
