// Helpers for looking at what the page draws, and where.
import shading { Vec2, vec2 }
import test_tabs { BrowserTab, TestColor, css, wait }
import ../layout
import ../rules/color { Color }
import ../rules/skyline { WindowId }
import ../viewpoint { Viewpoint }
import ./visiting { usual_size }

pub fn draw(tab: BrowserTab) {
  tab.set_gpu_drawing(true)
  wait(500ms)
  tab.set_gpu_drawing(false)
}

// How a tab shows the city, until it's zoomed.
pub fn viewpoint_of(tab: BrowserTab) -> Viewpoint {
  canvas = tab.bounding_box(css("canvas"))
  Viewpoint(
    canvas.width.to_int_clamped(0, 9999),
    canvas.height.to_int_clamped(0, 9999),
    controls_top: tab.bounding_box(css(".controls")).y,
  )
}

pub fn pixel_of(fitted: Viewpoint, point: Vec2) -> (F64, F64) {
  corner = fitted.point_under(Vec2.zero())
  pixel = (point - corner) / (fitted.point_under(vec2(1000, 1000)) - corner) * 1000
  (F64(pixel.x), F64(pixel.y))
}

// Tests read thousands of pixels, so this doesn't measure the tab, which has to be the usual size.
pub fn color_at(tab: BrowserTab, point: Vec2) -> TestColor {
  (x, y) = pixel_of(Viewpoint(usual_size.0, usual_size.1), point)
  tab.color_at(css("canvas"), x, y)
}

pub fn brightness_at(tab: BrowserTab, point: Vec2) -> Int {
  seen = color_at(tab, point)
  max(seen.r, max(seen.g, seen.b))
}

// The paper whose color is nearest to what's drawn there. Darkness looks like midnight.
pub fn paper_at(tab: BrowserTab, point: Vec2) -> Color {
  seen = color_at(tab, point)
  nearest = Color.all.min_by(paper => {
    (r, g, b) = paper.channels()
    (r - seen.r).pow(2) + (g - seen.g).pow(2) + (b - seen.b).pow(2)
  })

  nearest else panic("there are no colors")
}

pub fn papers_in(tab: BrowserTab, windows: [WindowId]) -> List<Color> {
  windows.map(window => paper_at(tab, layout.center_of(window)))
}

// Some windows from all over the city.
pub fn sample_windows() -> List<WindowId> { skyline.windows.filter(window => window % 41 == 0) }
