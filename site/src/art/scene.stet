// Draws the whole picture, from back to front.
import browser
import graphics { Frame }
import shading { Camera2d, black, vec2 }
import ../world { Snapshot }
import ./fridge
import ./room
import ./shapes

// The style sheet gives the canvas these proportions.
pub const camera = Camera2d { top_left: vec2(-2, -2), size: vec2(124, 84) }

pub fn draw(canvas: HTMLCanvasElement, now: Snapshot) {
  frame = Frame.new(canvas)
  grain = camera.size.y / F32(frame.height)
  frame.render_to_screen(black, (edit pass) => {
    pass.camera = camera
    shapes.draw(
      edit pass,
      room.backdrop(now.gauges.seconds) + fridge.far_side(now.door_angle),
      grain,
    )
    shapes.draw(edit pass, room.cut_edges + fridge.cut_edges(now.door_angle), grain)
  })
}
