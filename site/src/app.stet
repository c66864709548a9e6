// The page: it runs the festival, and draws it on each frame.
import browser
import gpu
import graphics
import ./festival { Festival }
import ./scene/scene
import ./viewpoint { Viewpoint }

// A hidden tab gets no frames, so the time between two of them is limited.
const longest_frame_seconds = 0.25

var screen: HTMLCanvasElement? = none
var has_gpu: Bool? = none
var running = Festival()

// A browser may take its GPU away, as after a long sleep, and then have none for a while.
task find_gpu {
  loop {
    @has_gpu = await gpu.start()
    if @has_gpu == true {
      await gpu.lost()
      @has_gpu = none
    }

    await sleep(2s)
  }
}

task play {
  run while @has_gpu == true and @screen is some(canvas)

  var last_frame = await Window.next_frame()
  loop {
    now = await Window.next_frame()
    @running.advance(min((now - last_frame) / 1000.0, longest_frame_seconds))
    last_frame = now
    graphics.resize_to_display(canvas)
    scene.draw(
      canvas,
      Viewpoint(F64(canvas.client_width), F64(canvas.client_height)).camera(),
      @running,
    )
  }
}

view Page() {
  <main>
    <canvas
      role="img"
      aria-label="A skyline at night. Lanterns pass from window to window until they form a picture."
      on.mount={@screen = element}
    ></canvas>
    if @has_gpu == false { <p class="notice">"This page needs WebGPU."</p> }
  </main>
}
