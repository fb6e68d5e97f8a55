// The glow around each food, whose color tells how long it has spent warm.
import shading { Rgb, Vec2, saturate, srgb }
import ../sim/readings { FoodReading }
import ./shapes { Shape, box }

// It's green when fresh, yellow after 20 minutes, red after an hour and violet after two. The key
// in the style sheet has the same colors.
fn color(warm_seconds: Int) -> Rgb {
  minutes = F32(warm_seconds) / 60
  srgb(0x3df5a0)
    .mix(srgb(0xffe838), saturate(minutes / 20))
    .mix(srgb(0xff3030), saturate((minutes - 20) / 40))
    .mix(srgb(0xd838ff), saturate((minutes - 60) / 60))
}

pub fn halo(item: FoodReading, corner: Vec2) -> List<Shape> {
  space = box(corner.x, corner.y, F32(item.kind.width), F32(item.kind.height), 0x101a2e)
  plate = space.grown(0.35).rounded(1.3)
  glow = plate.painted(color(item.warm_seconds))
  spread = 0.9 + saturate(F32(item.warm_seconds) / 3600)
  [glow.blurred(spread).faded(0.6), plate.faded(0.88), glow.outlined(0.2)]
}
