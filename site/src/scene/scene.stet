// Draws a frame, from the sky at the back to the river in front.
import browser
import graphics { Frame }
import shading { Camera2d, black, smoothstep }
import ../festival { Festival }
import ./lanterns
import ./stage { Stage }

pub fn draw(canvas: HTMLCanvasElement, camera: Camera2d, festival: Festival) {
  frame = Frame.new(canvas)
  stage = Stage {
    time: F32(festival.time),
    pixel: camera.size.y / F32(frame.height),
    stride: smoothstep(0.1, 1, F32(festival.progress)),
    flare: F32(festival.flare),
  }

  frame.render_to_screen(black, (edit pass) => {
    pass.camera = camera
    lanterns.draw(edit pass, lanterns.indoors(festival.show, stage), stage)
  })
}
