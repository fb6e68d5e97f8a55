// What each kind of food looks like. Each is drawn from the top left corner of its space.
import shading { Vec2, vec2 }
import ../rules/foods { Kind }
import ./shapes { Shape, box, disc, path, stroke }

pub fn picture(kind: Kind, corner: Vec2) -> List<Shape> {
  parts(kind).map(shape => shape.moved(corner))
}

fn parts(kind: Kind) -> [Shape] {
  match kind {
    :milk => milk
    :water => water
    :pickles => pickles
    :jam => jam
    :lettuce => lettuce
    :cheese => cheese
    :eggs => eggs
    :leftovers => leftovers
    :soup => soup
    :pizza => pizza
  }
}

fn gleam(x: F32, top: F32, bottom: F32) -> Shape {
  stroke(vec2(x, top), vec2(x, bottom), 0.35, 0xffffff).faded(0.4)
}

const milk: List<Shape> = [
  box(0.9, 0, 3.2, 1, 0xdfe6ee).rounded(0.15),
  box(0, 0.8, 5, 1.9, 0x4f8fe0).shaded(0x2f66b8).tapered(0.64),
  box(0, 2.6, 5, 7.4, 0xffffff).shaded(0xdde4ec).rounded(0.15),
  box(0, 8.2, 5, 1.8, 0x3f7bd0).rounded(0.15),
  disc(2.1, 6, 1.1, 0x3f7bd0),
  box(1.13, 3.8, 1.94, 1.7, 0x3f7bd0).tapered(0),
  box(4.1, 2.6, 0.9, 7.4, 0x1a2a50).faded(0.25),
]

const water: List<Shape> = [
  box(0.15, 1, 3.7, 2.8, 0xdcf5fb).shaded(0xa8e2f2).tapered(0.32),
  box(0, 3.2, 4, 7.8, 0xa8e2f2).shaded(0x56b4dc).rounded(0.9),
  box(1.15, 0, 1.7, 1.1, 0x2563c9).rounded(0.25),
  box(0, 5.6, 4, 2.7, 0xffffff).shaded(0xe2edf5),
  box(0.7, 6.1, 2, 1.7, 0x2a9d8f).tapered(0),
  box(1.9, 6.7, 1.5, 1.1, 0x2563c9).tapered(0),
  gleam(0.7, 8.8, 10.1),
  gleam(0.7, 4, 5),
]

const pickles: List<Shape> = [
  box(0, 1, 5, 7, 0xd5e08c).shaded(0x9fb648).rounded(1.1),
  stroke(vec2(1.3, 2.9), vec2(1.1, 6.8), 1.3, 0x4d8030),
  stroke(vec2(3.6, 2.7), vec2(3.9, 6.8), 1.3, 0x44752c),
  stroke(vec2(2.3, 2.4), vec2(2.6, 6.9), 1.3, 0x659a38),
  box(1, 4.1, 3, 2, 0xfaf0d2).rounded(0.5),
  stroke(vec2(1.8, 5.1), vec2(3.2, 5.1), 0.35, 0x44752c),
  box(0.4, 0, 4.2, 1.2, 0xf3cb52).shaded(0xbd8f28).rounded(0.3),
  gleam(0.55, 2.2, 5),
]

const jam: List<Shape> = [
  box(0, 0.9, 4, 4.1, 0xd9305a).shaded(0x8c1238).rounded(0.9),
  box(0.1, 0, 3.8, 1.1, 0xffffff).rounded(0.25),
  disc(2.1, 3, 1.15, 0xfaf0d2),
  disc(2.1, 3.15, 0.55, 0xd9305a),
  stroke(vec2(1.8, 2.55), vec2(2.4, 2.55), 0.3, 0x4d9a3a),
  gleam(0.5, 1.9, 3.7),
][..] + box(0.45, 0, 0.45, 1.1, 0xe0404a).repeated(4, vec2(0.88, 0))

const lettuce: List<Shape> = [
  disc(1.6, 2.3, 1.6, 0x3f9238),
  disc(4.4, 2.3, 1.6, 0x3f9238),
  disc(3, 1.6, 1.6, 0x58ad42),
  disc(3, 3.1, 2.2, 0xd2f08e).shaded(0x8fd05c),
  box(0.3, 2.2, 2.9, 3.9, 0x7cc850).shaded(0x489a3a).rounded(1.45).turned(-0.6),
  box(2.6, 2.1, 3.1, 4, 0x95d860).shaded(0x52a63e).rounded(1.55).turned(0.65),
  stroke(vec2(2.3, 5.4), vec2(1.1, 3.4), 0.2, 0xc6eb9a),
][..] + path([vec2(3.2, 5.6), vec2(4.2, 4.5), vec2(4.8, 3.1)], 0.22, 0xdcf5b4)

const cheese: List<Shape> = [
  box(0, 0, 6, 1.4, 0xffe98c).tapered(0.15),
  box(0, 1.3, 6, 2.7, 0xffd045).shaded(0xf0ab26).rounded(0.25),
  disc(1.3, 2.4, 0.55, 0xd08a18),
  disc(3.1, 3.1, 0.42, 0xd08a18),
  disc(4.7, 2.3, 0.62, 0xd08a18),
  box(2.4, 0.6, 1.1, 0.4, 0xe8b53a).rounded(0.2),
]

const eggs: List<Shape> = box(0.25, 0, 2.05, 3, 0xfff0dc)
    .shaded(0xdca877)
    .rounded(0.9)
    .tapered(0.8)
    .repeated(4, vec2(2.15, 0))
  + box(0.55, 2.2, 1.45, 1.8, 0xb5a790)
    .shaded(0x8f826e)
    .rounded(0.3)
    .tapered(1.5)
    .repeated(4, vec2(2.15, 0))
  + [box(0, 1.9, 9, 0.6, 0xcdc0a8).rounded(0.3)]

const leftovers: List<Shape> = [
  box(0.5, 0.7, 7, 4.3, 0xe2eef0).shaded(0xb8cdd2).rounded(0.8).tapered(1.1),
  box(0.85, 2.1, 6.3, 2.55, 0xf5c466).shaded(0xe09a3c).rounded(0.6).tapered(1.06),
  box(1.3, 1.7, 5.4, 1.2, 0xd9442c).rounded(0.6),
  disc(2.4, 2, 0.7, 0x7d4228),
  disc(4.1, 2.4, 0.7, 0x7d4228),
  disc(5.7, 1.9, 0.65, 0x7d4228),
  box(0, 0, 8, 0.95, 0xb58af0).shaded(0x8055c8).rounded(0.4),
][..] + stroke(vec2(1.4, 4.1), vec2(2.1, 3.4), 0.22, 0xffe6a0).repeated(6, vec2(0.88, 0))

const soup: List<Shape> = [
  box(0, 2.7, 9, 0.8, 0xb8481a).rounded(0.4),
  box(0.7, 1.7, 7.6, 5.3, 0xff8c38).shaded(0xd04818).rounded(1.2),
  box(3.7, 0, 1.6, 1, 0x3a3038).rounded(0.4),
  box(0.7, 0.8, 7.6, 1.2, 0xffa858).shaded(0xf07c2c).tapered(0.55),
  box(0.45, 1.85, 8.1, 0.45, 0xfaf0d2).rounded(0.2),
  gleam(1.6, 3.2, 5.4),
]

const pizza: List<Shape> = [
  box(0.1, 0.3, 13.8, 2.7, 0xe0b880).shaded(0xbd9058).rounded(0.2),
  box(0, 0, 14, 0.7, 0xf5dcb0).rounded(0.2),
  box(6.9, 1.2, 0.2, 1.55, 0xffd55a).tapered(10),
  stroke(vec2(6.1, 1.15), vec2(7.9, 1.15), 0.4, 0x9a5426),
  disc(7, 1.8, 0.27, 0xd03028),
][..]
  + box(0.9, 1.4, 0.7, 0.8, 0x2f8f4a).repeated(4, vec2(1.2, 0))
  + box(8.8, 1.4, 0.7, 0.8, 0xd03028).repeated(4, vec2(1.2, 0))
