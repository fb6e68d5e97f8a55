// What the shader would paint at a place, over white.
pub fn color_of_pile(pile: [Shape], at: Vec2) -> Rgb {
  var seen = srgb(0xffffff)
  for shape in pile {
    paint = shape.color_at(at, 0.01)
    seen = seen.mix(paint.rgb(), paint.a)
  }

  seen
}
