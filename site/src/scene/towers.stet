// The towers' walls and doors, and the offices that are seen through their windows.
import gpu
import graphics { RenderPass }
import shading { Quad, Rgb, Rgba, Vec2, abs, black, exp, fract, mix, random, rgb, step, vec2 }
import ../layout
import ../rules/routes { Routes }
import ../rules/show { Show }
import ../rules/skyline { WindowId, Wing }
import ./stage { Stage, light_of, to_box }

const stones = [rgb(0.007, 0.006, 0.017), rgb(0.013, 0.006, 0.012), rgb(0.004, 0.009, 0.016)]
const doorlight = rgb(1, 0.55, 0.2)
const unlit_room = rgb(0.001, 0.002, 0.005)
const mast_height: F32 = 5

data Wall { middle: F32, half_width: F32, top: F32, mast: F32, stone: Rgb }
data Door { at: Vec2, half_height: F32 }

// `worker` is how far from the middle of the window its worker stands.
data Room { at: Vec2, light: Rgb, worker: F32 }

const walls: List<Wall> = skyline.wings.map(wall_of)

pub fn draw(edit pass: RenderPass, show: Show, routes: Routes, stage: Stage) {
  pass.draw_quads(
    gpu.Buffer.of(walls),
    :alpha,
    wall => wall.quad(),
    (pixel, wall) => wall.color_at(pixel.position_2d(), stage),
  )
  pass.draw_quads(
    gpu.Buffer.of(skyline.windows.map(window => room_of(show, window, stage))),
    :alpha,
    room => Quad.square(room.at, 0.5),
    (pixel, room) => room.color_at(pixel.position_2d() - room.at, stage),
  )
  pass.draw_quads(
    gpu.Buffer.of(doors_of(routes)),
    :premultiplied,
    door => Quad.square(door.at, 1.2),
    (pixel, door) => door.color_at(pixel.position_2d() - door.at, stage),
  )
}

fn wall_of(wing: Wing) -> Wall {
  half_width = F32(wing.width) / 2
  Wall {
    middle: layout.x_of(wing.left) - 0.5 + half_width,
    half_width: half_width + 0.17,
    top: layout.y_of(wing.height) + 0.1,
    mast: if wing.width > 4 and wing.height > 28 {
      min(F32(wing.height - 27), mast_height)
    } else {
      0
    },
    stone: stones[skyline.tower_of(wing.left) % stones.size],
  }
}

fn Wall.quad(self) -> Quad {
  height = @mast + 0.5 - @top
  Quad.rectangle(vec2(@middle, height / -2), vec2(@half_width * 2 + 1, height), 0)
}

fn Wall.color_at(self, point: Vec2, stage: Stage) -> Rgba {
  at = point - vec2(@middle, @top)
  body = max(abs(at.x) - @half_width, -at.y)
  cornice = to_box(at, @half_width + 0.14, 0.09)
  below_tip = at.y + @mast
  mast = max(abs(at.x) - 0.04 - (below_tip / max(@mast, 1)).powi(4) * 0.7, max(-below_tip, at.y))
  canopy = abs(point.y + layout.lobby_height - 0.15) - 0.07

  // The moon catches the ledges and the left edge, and the street lights the lobby from below.
  moonlit = stage.cover(min(min(cornice, canopy), at.x + @half_width - 0.08))
    + stage.cover(mast) * step(at.x, 0)
  pillars = 0.6 + step(0.38, abs(fract(at.x + @half_width - 0.17) - 0.5))
  color = @stone * (1 + moonlit * 7) + doorlight * (exp(point.y * 1.5) * 0.07 * pillars)
  color.with_alpha(stage.cover(min(body, min(cornice, mast))))
}

fn room_of(show: Show, window: WindowId, stage: Stage) -> Room {
  leaving = show.lanterns[window].map(light_of) else black
  light = leaving.mix(show.next_lantern(window).map(light_of) else black, stage.stride)
  Room {
    at: layout.center_of(window),
    light,
    worker: if random(window) < 0.5 { -0.27 } else { 0.27 },
  }
}

// On the announced beat, the workers duck and each room fills with its lantern's light.
fn Room.color_at(self, at: Vec2, stage: Stage) -> Rgba {
  from_head = at - vec2(@worker, 0.08 + stage.flare * 0.27)
  worker =
    min(from_head.length() - 0.085, to_box(from_head - vec2(0, 0.3), 0.15, 0.21, corner: 0.11))
  lit = unlit_room + @light * mix(0.1, 0.95 - at.length(), stage.flare)
  opening = to_box(at, mix(0.39, 0.44, stage.flare), mix(0.4, 0.44, stage.flare), corner: 0.04)
  (lit * (1 - stage.cover(worker) * 0.85)).with_alpha(stage.cover(opening))
}

fn doors_of(routes: Routes) -> List<Door> {
  var doors = List<Door>()
  for window in skyline.windows {
    office = routes.offices[window]
    if office.has_street_door {
      doors.push(Door { at: layout.street_door(window), half_height: 0.6 })
    }

    if office.even == :roof_door or office.odd == :roof_door {
      doors.push(Door { at: layout.roof_door(window), half_height: 0.45 })
    }
  }

  doors
}

// A lit archway, with a dark frame and a little light spilling out.
fn Door.color_at(self, at: Vec2, stage: Stage) -> Rgba {
  arch = max(to_box(at - vec2(0, 0.5), 0.38, @half_height + 0.5, corner: 0.38), at.y - @half_height)
  frame = stage.cover(arch - 0.1)
  spill = doorlight * (max(0.55 - arch, 0).powi(2) * 0.4)
  inside = doorlight * (0.5 + at.y * 0.45)
  spill.mix(rgb(0.12, 0.015, 0.01), frame).mix(inside, stage.cover(arch)).with_alpha(frame)
}
