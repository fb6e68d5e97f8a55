// Specks that ride on the wind. Each is drawn as a streak, so they show where the air is going.
import gpu
import graphics { RenderPass }
import shading { Quad, Vec2, abs, random, rgb, smoothstep, vec2 }
import ./air { Air }

const count = 5000
const lifetime_steps: F32 = 150

// `age` runs from 0 to 1, and the mote then starts again somewhere else.
data Mote { at: Vec2, age: F32, seed: u32 }

pub type Motes { all: gpu.Buffer<Mote> }

fn scattered(seed: u32, age: F32) -> Mote {
  Mote { at: vec2(random(seed), random(seed +% 1)) * air.room_size, age, seed }
}

pub fn Motes.new() -> Motes {
  Motes { all: gpu.Buffer.filled_by(count, k => scattered(u32.wrap(k) *% 2, F32(k) / count)) }
}

pub fn Motes.drift(edit self, around: Air, steps: F32) {
  @all.each((_, edit mote) => {
    halfway = mote.at + around.wind(mote.at) * (steps / 2)
    mote.at += around.wind(halfway) * steps
    mote.age += steps / lifetime_steps
    if mote.age >= 1 {
      mote = scattered(mote.seed +% (2 * count), shading.fract(mote.age))
    }
  })
}

pub fn Motes.draw(self, edit pass: RenderPass, around: Air, grain: F32) {
  pass.draw_quads(
    @all,
    :add,
    mote => Quad.stroke(mote.at - around.wind(mote.at) * 7 - 0.01, mote.at, max(0.1, grain * 0.7)),
    (pixel, mote) => {
      color = rgb(0.7, 0.92, 1)
        .mix(rgb(0.4, 0.22, 0.1), smoothstep(12, 20, around.seeming_degrees(mote.at)))
      life = smoothstep(0.5, 0.25, abs(mote.age - 0.5))
      shape = pixel.uv.x * smoothstep(0.5, 0.1, abs(pixel.uv.y - 0.5))
      color.with_alpha(0.6 * life * shape * smoothstep(0.01, 0.22, around.wind(mote.at).length()))
    },
  )
}
