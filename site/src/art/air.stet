// Makes the air visible: a blue mist where it's cold, and an orange one where it's warm.
import gpu
import graphics { Frame, RenderPass, Texture }
import shading { Rgb, Rgba, Vec2, abs, clamp, exp, mix, noise, rgb, rgba, smoothstep, vec2 }
import ../rules/house
import ../rules/plan
import ../sim/readings { Field }

pub const room_size = vec2(F32(plan.columns), F32(plan.rows))

const usual_degrees = F32(house.usual_room_setting)

// The mist has this many pixels along each side of a cell.
const detail = 6

// Each pixel of `cells` has the wind in its red and green, and the temperature in its blue. Each of
// `mist`'s has a finer temperature in its red, the thickness of the wisps in its green, and the
// real temperature that it last saw in its blue.
pub type Air { cells: Texture, mist: Texture, ambient_degrees: F32 }

// `steps` is how many the kitchen has taken since the last frame.
pub fn Air.new(
  edit frame: Frame,
  field: Field,
  ambient_degrees: F32,
  steps: F32,
  seconds: Int,
) -> Air {
  cells = upload(edit frame, field)
  drift = F32(seconds % 86_400) * 0.002
  mist = frame.render_to_persistent_texture(
    0,
    plan.columns * detail,
    plan.rows * detail,
    (edit pass, before) => pass.fill_with_alpha(
      :replace,
      pixel => blown_mist(pixel.uv, cells, before, steps, drift),
    ),
  )
  Air { cells, mist, ambient_degrees }
}

fn upload(edit frame: Frame, field: Field) -> Texture {
  degrees = gpu.Buffer.of(field.degrees)
  (rightward, downward) = (gpu.Buffer.of(field.rightward), gpu.Buffer.of(field.downward))
  frame.render_to_texture(plan.columns, plan.rows, shading.transparent, (edit pass) => {
    pass.fill(pixel => {
      place = min(pixel.row(), plan.rows) * plan.columns + min(pixel.column(), plan.columns)
      rgb(
        (rightward.items()[place] + rightward.items()[place + 1]) / 2,
        (downward.items()[place] + downward.items()[place + plan.columns]) / 2,
        degrees.items()[place],
      )
    })
  })
}

// The last frame's mist is carried on the wind, which draws it out into curls that are finer than a
// cell. It's always being pulled back toward the cells' real temperatures, and never affects them.
fn blown_mist(uv: Vec2, cells: Texture, before: Texture, steps: F32, drift: F32) -> Rgba {
  real = smooth_sample(cells, uv)
  blown = before.sample(uv - real.rg() * steps / room_size)

  // If a temperature has changed with no step, someone has moved a food or repacked the fridge.
  is_stale = steps == 0 and abs(real.b - blown.b) > 0.1
  kept = if is_stale { 0 } else { blown.a * exp(-0.05 * steps) }
  degrees = mix(real.b, clamp(blown.r, real.b - 5, real.b + 5), kept)
  at = uv * room_size
  fresh = noise(at.rotate(vec2(0.5, 0.3)) + drift) + noise(at.rotate(vec2(0.5, -1)) - drift) - 1
  rgba(degrees, mix(fresh, blown.g, exp(-0.012 * steps)), real.b, 1)
}

// Four samples hide the corners of the cells, which one would show.
fn smooth_sample(cells: Texture, uv: Vec2) -> Rgba {
  (slant, other) = (vec2(0.45, 0.2) / room_size, vec2(-0.2, 0.45) / room_size)
  (
    cells.sample(uv + slant) + cells.sample(uv - slant) + cells.sample(uv + other)
      + cells.sample(uv - other)
  ) / 4
}

pub fn Air.wind(self, at: Vec2) -> Vec2 { @cells.sample(at / room_size).rg() }
pub fn Air.degrees(self, at: Vec2) -> F32 { @mist.sample(at / room_size).r }

// The colors are chosen for the usual room. In another, the air outside the fridge looks as it
// would there if it were as much colder or warmer than the room.
pub fn Air.seeming_degrees(self, at: Vec2) -> F32 {
  @degrees(at) - (@ambient_degrees - usual_degrees) * (1 - indoors(at))
}

pub fn Air.draw_mist(self, edit pass: RenderPass) {
  pass.fill_with_alpha(:premultiplied, pixel => {
    at = pixel.position_2d()
    stirred = 0.25 + 2.2 * smoothstep(0, 0.15, @wind(at).length())
    thickness = clamp(1 + @mist.sample(at / room_size).g * stirred, 0.4, 1.5)
    degrees = @seeming_degrees(at)
    (cold_mist(degrees, at) + warm_mist(degrees, at)) * thickness
  })
}

// From 0 out in the room to 1 well inside the fridge.
fn indoors(at: Vec2) -> F32 {
  is_within = at.x > F32(plan.cabinet.left + 1)
    and F32(plan.cabinet.top + 1) < at.y < F32(plan.cabinet.bottom - 1)
  if is_within {
    smoothstep(F32(plan.door.right + 2), F32(plan.door.left - 5), at.x)
  } else {
    0
  }
}

// It's thinner inside the fridge, so that the food stands out.
fn cold_mist(degrees: F32, at: Vec2) -> Rgba {
  inside = indoors(at)
  color = rgb(0.03, 0.17, 0.75)
    .mix(rgb(0.1, 0.58, 1), smoothstep(18, 9, degrees + 9 * inside))
    .mix(rgb(0.6, 0.92, 1.1), smoothstep(11, -3, degrees + 10 * inside))
  chill = smoothstep(usual_degrees - 6 * inside, 12 - 6 * inside, degrees)
  color.with_alpha(0.8) * (chill * mix(0.78, 0.3, inside * smoothstep(-9, 3, degrees)))
}

// Air at the room's temperature is clear in the room, but counts as warm inside the fridge.
fn warm_mist(degrees: F32, at: Vec2) -> Rgba {
  excess = degrees - mix(usual_degrees + 0.5, 9, indoors(at))
  color = rgb(0.95, 0.16, 0.1).mix(rgb(1.15, 0.48, 0.08), smoothstep(4, 15, excess))
  color.opaque() * (smoothstep(0, 12, excess) * 0.62)
}
