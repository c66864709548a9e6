// Plain shapes that are drawn over the city to explain it.
import gpu
import graphics { RenderPass }
import shading { Quad, Rgba, Vec2, abs, saturate }
import ./stage { Stage, to_box }

pub type Shape = line | arrow | tile | outline | ring | cross

// Lines and arrows go from one point to the other. The other shapes have `from` as their center.
pub data Mark { shape: Shape, from: Vec2, to: Vec2, radius: F32, color: Rgba }

pub fn Mark.around(shape: Shape, center: Vec2, radius: F32, color: Rgba) -> Mark {
  Mark { shape, from: center, to: center, radius, color }
}

pub fn draw(edit pass: RenderPass, marks: [Mark], stage: Stage) {
  pass.draw_quads(
    gpu.Buffer.of(marks),
    :alpha,
    mark => Quad.rectangle(
      mark.from.mix(mark.to, 0.5),
      (mark.to - mark.from).abs() + mark.radius * 2 + 0.4,
      0,
    ),
    (pixel, mark) => {
      covered = stage.cover(mark.distance_to(pixel.position_2d()))
      mark.color.rgb().with_alpha(mark.color.a * covered)
    },
  )
}

fn Mark.distance_to(self, point: Vec2) -> F32 {
  (at, span) = (point - @from, @to - @from)
  along = saturate(at.dot(span) / max(span.length_squared(), 0.0001))
  from_line = (at - span * along).length()
  match @shape {
    :line => from_line - @radius
    :arrow => from_line
      - (if 0.4 < along < 0.72 { max((0.72 - along) * 3 * @radius, 0.035) } else { 0.035 })
    :tile => to_box(at, @radius, @radius)
    :outline => abs(to_box(at, @radius, @radius, corner: 0.08)) - 0.04
    :ring => abs(at.length() - @radius) - 0.06
    :cross => max(abs(abs(at.x) - abs(at.y)) - 0.15, at.length() - @radius)
  }
}
