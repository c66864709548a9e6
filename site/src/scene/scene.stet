// Draws a frame, from the sky at the back to the river in front.
import browser
import graphics { Frame, RenderPass, Texture }
import shading { Camera2d, Rgb, Vec2, black, exp, smoothstep, transparent, vec2 }
import ../festival { Festival }
import ../layout
import ./lanterns
import ./marks { Mark }
import ./outdoors
import ./river
import ./sky
import ./stage { Stage }
import ./towers

const glow_pixels = 256

pub fn draw(
  canvas: HTMLCanvasElement,
  camera: Camera2d,
  festival: Festival,
  overlay: fn(Stage) -> List<Mark>,
) {
  var frame = Frame.new(canvas)
  stage = Stage {
    time: F32(festival.time),
    pixel: camera.size.y / F32(frame.height),
    stride: smoothstep(0.1, 1, F32(festival.progress)),
    flare: F32(festival.flare),
  }

  city = frame.render_to_texture(frame.width, frame.height, transparent, (edit pass) => {
    pass.camera = camera
    draw_city(edit pass, festival, stage)
  })

  // Up close, samples that were any farther apart would show as stripes.
  spacing = (vec2(0.3, 0.3) / camera.size).min(vec2(2, 2) / glow_pixels)
  widened = blur(edit frame, city, vec2(spacing.x, 0))
  glow = blur(edit frame, widened, vec2(0, spacing.y))
  frame.render_to_screen(black, (edit pass) => {
    pass.camera = camera
    pass.fill(pixel => {
      at = pixel.position_2d()
      if at.y > layout.waterline { return river.color_at(at, city, camera, stage) }
      with_glow(city.sample(pixel.uv).rgb(), glow.sample(pixel.uv).rgb())
    })

    age = F32(festival.time - festival.announced_at)
    lanterns.draw(edit pass, outdoors.afloat(festival.show, age, stage), stage)
    marks.draw(edit pass, overlay(stage), stage)
  })
}

fn draw_city(edit pass: RenderPass, festival: Festival, stage: Stage) {
  show = festival.show
  pass.fill(pixel => sky.color_at(pixel.position_2d(), stage))
  towers.draw(edit pass, show, show.rehearsal.routes, stage)
  pass.fill_with_alpha(:alpha, pixel => river.quay_at(pixel.position_2d(), stage))
  aloft = festival.released.map(lantern => outdoors.aloft(lantern, festival.time))
  lanterns.draw(edit pass, aloft + lanterns.indoors(show, stage), stage)
}

// A small copy of the picture, blurred along one direction.
fn blur(edit frame: Frame, picture: Texture, step: Vec2) -> Texture {
  frame.render_to_texture(glow_pixels, glow_pixels, transparent, (edit pass) => pass.fill(pixel => {
    var sum = black
    for k in -8..=8 {
      sum += picture.sample(pixel.uv + step * F32(k)).rgb() * exp(F32(k * k) / -24)
    }

    sum / 8.6
  }))
}

// The glow only lifts what's dark, so that it doesn't tint the lanterns.
fn with_glow(color: Rgb, glow: Rgb) -> Rgb {
  color + glow * (0.08 * smoothstep(0.5, 0, color.r + color.g + color.b))
}
