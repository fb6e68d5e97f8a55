// Everything solid in the picture is a pile of simple shapes, which one shader draws.
// Places and sizes are in the kitchen's cells, and colors are written as in CSS.
import gpu
import graphics { RenderPass }
import shading { Quad, Rgb, Rgba, Vec2, abs, direction, mix, saturate, smoothstep, srgb, vec2 }
import ../rules/plan { Rect }

// A box with round corners. `taper` is the width of its top as a share of its bottom's. If it has
// an `outline`, only a line of that width is drawn.
pub data Shape {
  center: Vec2,
  half: Vec2,
  top_color: Rgb,
  bottom_color: Rgb,
  alpha: F32 = 1,
  radius: F32 = 0,
  angle: F32 = 0,
  taper: F32 = 1,
  blur: F32 = 0,
  outline: F32 = 0,
}

pub fn box(left: F32, top: F32, width: F32, height: F32, color: u32) -> Shape {
  (half, paint) = (vec2(width, height) / 2, srgb(color))
  Shape { center: vec2(left, top) + half, half, top_color: paint, bottom_color: paint }
}

pub fn block(space: Rect, color: u32) -> Shape {
  box(F32(space.left), F32(space.top), F32(space.width()), F32(space.height()), color)
}

pub fn disc(x: F32, y: F32, radius: F32, color: u32) -> Shape {
  box(x - radius, y - radius, 2 * radius, 2 * radius, color).rounded(radius)
}

pub fn stroke(from: Vec2, to: Vec2, width: F32, color: u32) -> Shape {
  span = to - from
  level = box(0, 0, span.length() + width, width, color).rounded(width / 2)
  Shape { ..level, center: from.mix(to, 0.5), angle: span.y.atan2(span.x) }
}

pub fn path(points: [Vec2], width: F32, color: u32) -> List<Shape> {
  List.filled_by(points.size - 1, k => stroke(points[k], points[k + 1], width, color))
}

pub fn Shape.rounded(self, radius: F32) -> Shape { Shape { ..self, radius } }
pub fn Shape.shaded(self, color: u32) -> Shape { Shape { ..self, bottom_color: srgb(color) } }
pub fn Shape.faded(self, alpha: F32) -> Shape { Shape { ..self, alpha: @alpha * alpha } }
pub fn Shape.turned(self, angle: F32) -> Shape { Shape { ..self, angle } }
pub fn Shape.tapered(self, taper: F32) -> Shape { Shape { ..self, taper } }
pub fn Shape.blurred(self, blur: F32) -> Shape { Shape { ..self, blur } }
pub fn Shape.outlined(self, outline: F32) -> Shape { Shape { ..self, outline } }
pub fn Shape.grown(self, margin: F32) -> Shape { Shape { ..self, half: @half + margin } }
pub fn Shape.moved(self, offset: Vec2) -> Shape { Shape { ..self, center: @center + offset } }

pub fn Shape.painted(self, color: Rgb) -> Shape {
  Shape { ..self, top_color: color, bottom_color: color }
}

// A row of copies, each one `step` on from the last.
pub fn Shape.repeated(self, count: Size, step: Vec2) -> List<Shape> {
  List.filled_by(count, k => @moved(step * F32(k)))
}

pub fn corner_of(space: Rect) -> Vec2 { vec2(F32(space.left), F32(space.top)) }

// Later shapes cover earlier ones. `grain` is the size of one pixel.
pub fn draw(edit pass: RenderPass, shapes: [Shape], grain: F32) {
  pass.draw_quads(
    gpu.Buffer.of(shapes),
    :alpha,
    shape => shape.quad(grain),
    (pixel, shape) => shape.color_at(pixel.position_2d(), grain),
  )
}

fn Shape.quad(self, grain: F32) -> Quad {
  reach = @half * vec2(max(@taper, 1), 1) + (@blur + @outline + grain)
  Quad.rectangle(@center, reach * 2, @angle)
}

fn Shape.color_at(self, at: Vec2, grain: F32) -> Rgba {
  local = (at - @center).rotate(direction(-@angle))
  down = saturate(local.y / (2 * @half.y) + 0.5)
  past = local.abs() - @half * vec2(mix(@taper, 1, down), 1) + @radius
  outside = past.max(Vec2.zero()).length() + min(max(past.x, past.y), 0) - @radius
  distance = if @outline > 0 { abs(outside) - @outline / 2 } else { outside }
  softness = @blur + grain * 0.7
  @top_color.mix(@bottom_color, down).with_alpha(@alpha * smoothstep(softness, -softness, distance))
}
