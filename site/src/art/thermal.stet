// The heat camera, which colors everything by its temperature and shows each food's own cells.
import graphics { RenderPass }
import shading { Rgb, Vec2, abs, fract, saturate, smoothstep, srgb, vec2 }
import ../sim/readings { FoodReading }
import ./air { Air }
import ./shapes { Shape, box }

data Stop { degrees: F32, color: Rgb }

// The key in the style sheet has the same colors.
const stops = [
  Stop { degrees: -10, color: srgb(0xf0fcff) },
  Stop { degrees: 0, color: srgb(0x6ce0f5) },
  Stop { degrees: 5, color: srgb(0x2088f0) },
  Stop { degrees: 10, color: srgb(0x4838c8) },
  Stop { degrees: 21, color: srgb(0x2c1028) },
  Stop { degrees: 30, color: srgb(0xe04828) },
  Stop { degrees: 45, color: srgb(0xffc838) },
  Stop { degrees: 70, color: srgb(0xffffe0) },
]

fn color_for(degrees: F32) -> Rgb {
  var color = stops[0].color
  for k in 1..stops.size {
    (from, to) = (stops[k - 1].degrees, stops[k].degrees)
    color = color.mix(stops[k].color, saturate((degrees - from) / (to - from)))
  }

  color
}

// It leaves a ghost of the kitchen showing, and draws a faint contour at every second degree.
pub fn draw(edit pass: RenderPass, around: Air) {
  pass.fill_with_alpha(:alpha, pixel => {
    degrees = around.degrees(pixel.position_2d())
    change = pixel.width_of(it => around.degrees(it.position_2d()))
    off_line = abs(fract(degrees / 2 + 0.25) - 0.5) * 2
    contour = smoothstep(change + 0.001, 0, off_line) * smoothstep(1, 0.2, change)
    (color_for(degrees) * (1 + 0.5 * contour) + 0.02 * contour).with_alpha(0.93)
  })
}

pub fn cells(item: FoodReading, corner: Vec2) -> List<Shape> {
  width = item.kind.width
  backing = box(corner.x, corner.y, F32(width), F32(item.kind.height), 0x0c1028).rounded(0.2)
  cell = box(corner.x + 0.05, corner.y + 0.05, 0.9, 0.9, 0).rounded(0.15)
  [backing][..] + List.filled_by(
    item.cell_degrees.size,
    k => cell.moved(vec2(F32(k % width), F32(k / width))).painted(color_for(item.cell_degrees[k])),
  )
}
