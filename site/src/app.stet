// The page: it runs the festival, and draws it on each frame.
import browser
import gpu
import graphics
import widgets/shortcuts
import widgets/tooltips
import ./page/commands
import ./page/controls
import ./page/double_clicks
import ./page/keyboard
import ./page/notices
import ./page/overlay
import ./page/paperwork
import ./page/pointer
import ./page/studio
import ./page/tools
import ./page/zoom
import ./scene/scene

// A hidden tab gets no frames, so the time between two of them is limited.
const longest_frame_seconds = 0.25

var screen: HTMLCanvasElement? = none
var has_gpu: Bool? = none

// A browser may take its GPU away, as after a long sleep, and then have none for a while.
task find_gpu {
  loop {
    @has_gpu = await gpu.start()
    if @has_gpu == true {
      await gpu.lost()
      @has_gpu = none
    }

    await sleep(2s)
  }
}

task play {
  run while @has_gpu == true and @screen is some(canvas)

  var last_frame = await Window.next_frame()
  loop {
    now = await Window.next_frame()
    studio.advance(min((now - last_frame) / 1000.0, longest_frame_seconds))
    last_frame = now
    graphics.resize_to_display(canvas)
    zoom.resize(canvas.client_width, canvas.client_height, controls.top())
    scene.draw(
      canvas,
      zoom.viewpoint.camera(),
      studio.running,
      stage => overlay.current_marks(stage),
    )
  }
}

view Page() {
  var listener = shortcuts.Listener()

  <main
    class="dark"
    class.zoomed={zoom.viewpoint.zoom > 1}
    on.keydown={if @listener.press(event, commands.all) is some(command) { commands.run(command) }}
  >
    <double_clicks.Guard>
      <canvas
        role="application"
        tabindex="0"
        aria-label="A skyline at night, whose lanterns pass between windows to form a picture."
        on.mount={@screen = element}
        class={tools.tool.name}
        on.keydown={keyboard.press(event)}
        on.blur={if not paperwork.is_open { keyboard.leave() }}
        on.pointerdown={pointer.press(event)}
        on.pointermove={pointer.move(event)}
        on.pointerup={pointer.lift(event)}
        on.pointerleave={pointer.leave(event)}
        on.pointercancel={pointer.cancel(event)}
        on.wheel.prevent={pointer.turn_wheel(event)}
        on.contextmenu={event.prevent_default()}
      ></canvas>
      <h1>"Lanterns Passed Between Windows"</h1>
      if @has_gpu == false {
        <p class="no-gpu">"This page needs WebGPU."</p>
      } else {
        <notices.Announcement/>
        <controls.Controls/>
      }
      <tooltips.Tooltips/>
      view dialogs() {
        <notices.Help/>
        if paperwork.is_open { <paperwork.LoadingSheet/> }
      }
    </double_clicks.Guard>
  </main>
}
