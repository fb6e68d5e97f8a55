// The cat, her cushion and her stool. Each pose is drawn from the point that she stands on.
import math { tau }
import shading { Vec2, fract, sin, vec2 }
import ../cat { Cat }
import ./shapes { Shape, box, disc, path, stroke }

const fur = 0xf0a050
const dark_fur = 0xc8702c
const bib = 0xfff0d8
const ink = 0x3a2020

const cushion_top = vec2(102, 77.4)
const stool_top = vec2(82, 63)

pub fn picture(cat: Cat) -> List<Shape> {
  at = cushion_top.mix(stool_top, cat.leap) - vec2(0, 22 * cat.leap * cat.leap * (1 - cat.leap))
  furniture + pose(cat).map(shape => shape.moved(at))
}

const furniture: List<Shape> = [
  box(94.5, 76.8, 15, 2.6, 0xb8465a).shaded(0x7d2c44).rounded(1.3),
  stroke(vec2(79.6, 64), vec2(78.2, 79), 0.9, 0x6d4930),
  stroke(vec2(84.4, 64), vec2(85.8, 79), 0.9, 0x6d4930),
  box(78.8, 72.5, 6.4, 0.7, 0x5d3c27),
  box(77.5, 63, 9, 1.4, 0xb07c4c).shaded(0x7d5233).rounded(0.7),
]

fn pose(cat: Cat) -> List<Shape> {
  if cat.leap == 0 { return asleep(0.18 * sin(cat.seconds * tau / 3)) }
  if cat.leap == 1 { return sitting(cat.seconds) }
  leaping(if cat.is_chilly { vec2(-1, -0.5) } else { vec2(1, 0.4) })
}

fn asleep(breath: F32) -> List<Shape> {
  [box(-4, -4.8 - breath, 9.5, 5 + breath, fur).shaded(dark_fur).rounded(2.4)][..]
    + stroke(vec2(0, -4.4 - breath), vec2(0.3, -3), 0.55, dark_fur).repeated(3, vec2(1.4, 0.05))
    + path([vec2(5, -1.2), vec2(4, -0.2), vec2(-0.5, -0.1)], 1.4, 0xe08c40)
    + [disc(-0.7, -0.1, 0.72, bib)]
    + head(vec2(-3.6, -2.1), is_awake: false)
}

fn sitting(seconds: F32) -> List<Shape> {
  tail = List.filled_by(8, k => {
    along = F32(k)
    vec2(2.4 + along.sqrt() + sin(seconds * tau / 2 - along * 0.5) * along * 0.17, along - 0.8)
  })

  path(tail, 1.2, dark_fur)
    + [
      box(-3, -7, 6.4, 7, fur).shaded(dark_fur).rounded(1.8).tapered(0.5),
      box(-1.7, -6, 2.6, 4, bib).rounded(1.3),
    ]
    + box(-2, -0.9, 1.5, 1, bib).rounded(0.5).repeated(2, vec2(1.7, 0))
    + head(vec2(-0.4, -7.6), is_awake: fract(seconds / 4) > 0.05)
}

fn leaping(forward: Vec2) -> List<Shape> {
  (chest, hips) = (vec2(0, -3.5) + forward * 2.4, vec2(0, -3.5) - forward * 2.4)
  [
    stroke(hips, hips - forward * 4 - vec2(0, 3), 1.1, dark_fur),
    stroke(hips, hips - forward * 3 + vec2(0, 2), 1.3, dark_fur),
    stroke(chest, chest + forward * 3.4 + vec2(0, 2.4), 1.2, dark_fur),
    stroke(hips, chest, 3.6, fur),
  ][..] + head(chest + forward * 1.6 - vec2(0, 0.8), is_awake: true)
}

fn head(at: Vec2, is_awake: Bool) -> List<Shape> {
  (face + (if is_awake { open_eyes } else { shut_eyes })).map(shape => shape.moved(at))
}

const face: List<Shape> = box(-2.4, -3.3, 2, 2.4, fur).tapered(0.05).repeated(2, vec2(2.8, 0))
  + box(-1.9, -2.6, 1, 1.3, 0xe87878).tapered(0.05).repeated(2, vec2(2.8, 0))
  + [
    box(-2.6, -1.9, 5.2, 4, fur).rounded(1.9),
    box(-1.1, 0.4, 2.2, 1.5, bib).rounded(0.75),
    disc(0, 0.65, 0.28, 0xd85868),
  ]

const shut_eyes = box(-1.7, -0.15, 1.1, 0.22, ink).rounded(0.1).repeated(2, vec2(2.3, 0))

const open_eyes = disc(-1.15, -0.2, 0.55, 0xe4f590).repeated(2, vec2(2.3, 0))
  + box(-1.5, -0.65, 0.36, 0.9, ink).rounded(0.18).repeated(2, vec2(2.3, 0))
