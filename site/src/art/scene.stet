// Draws the whole picture, from back to front.
import browser
import graphics { Frame }
import shading { Camera2d, black, vec2 }
import ../rules/materials { step_seconds }
import ../world { ShownFood, Snapshot }
import ./air { Air }
import ./cat_poses
import ./fridge
import ./groceries
import ./halos
import ./machinery
import ./motes { Motes }
import ./rack
import ./room
import ./shapes { Shape }
import ./thermal

// The style sheet gives the canvas these proportions.
pub const camera = Camera2d { top_left: vec2(-2, -2), size: vec2(124, 84) }

pub table Lens | label: Str {
  kitchen      | "Kitchen"
  heat         | "Heat"
}

// `seconds` is the kitchen's clock as it was last drawn.
pub type Scene { motes: Motes, seconds: Int = 0 }

pub fn Scene.new() -> Scene { Scene { motes: Motes() } }

pub fn Scene.draw(edit self, canvas: HTMLCanvasElement, now: Snapshot, lens: Lens) {
  steps = F32(max(now.gauges.seconds - @seconds, 0) / step_seconds)
  @seconds = now.gauges.seconds

  var frame = Frame.new(canvas)
  grain = camera.size.y / F32(frame.height)
  air = Air(edit frame, now.field, now.ambient_degrees, steps, @seconds)
  @motes.drift(air, steps)
  frame.render_to_screen(black, (edit pass) => {
    pass.camera = camera
    shapes.draw(edit pass, behind_the_air(now), grain)
    if lens is :heat { thermal.draw(edit pass, air) } else { air.draw_mist(edit pass) }
    @motes.draw(edit pass, air, grain)
    shapes.draw(edit pass, in_the_slice(now, lens) + in_the_hand(now, lens), grain)
  })
}

fn behind_the_air(now: Snapshot) -> List<Shape> {
  room.backdrop(now.gauges.seconds)
    + rack.picture
    + cat_poses.picture(now.cat)
    + fridge.far_side(now.door_angle)
}

fn in_the_slice(now: Snapshot, lens: Lens) -> List<Shape> {
  standing = now.foods.filter(shown => not shown.item.is_held)
  standing.flat_map(glow)
    + room.cut_edges
    + fridge.cut_edges(now.door_angle)
    + standing.flat_map(shown => picture(shown, lens))
    + machinery.parts(now.gauges, now.field)
    + machinery.sensor(now.gauges.sensor, now.gauges.is_thermostat_on)
}

// The held food, and a ghost of it where it would land.
fn in_the_hand(now: Snapshot, lens: Lens) -> List<Shape> {
  held = now.foods.first_where(shown => shown.item.is_held) else return []
  space = now.landing else return glow(held) + picture(held, lens)
  ghost = shapes.block(space, 0xffffff).rounded(1)
  [ghost.faded(0.15), ghost.outlined(0.2)][..] + glow(held) + picture(held, lens)
}

fn glow(shown: ShownFood) -> List<Shape> { [halos.glow(shown.item, shown.corner)] }

fn picture(shown: ShownFood, lens: Lens) -> List<Shape> {
  food = match lens {
    :kitchen => groceries.picture(shown.item.kind, shown.corner)
    :heat => thermal.cells(shown.item, shown.corner)
  }

  halos.ringed(shown.item, shown.corner, food)
}
