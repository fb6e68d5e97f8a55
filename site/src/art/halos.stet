// The ring and glow around each food, whose color tells how long it has spent warm.
import shading { Rgb, Vec2, saturate, srgb }
import ../sim/readings { FoodReading }
import ./shapes { Shape, box }

// It's green when fresh, yellow after 20 minutes, red after an hour and violet after two. The key
// in the style sheet has the same colors.
fn color(warm_seconds: Int) -> Rgb {
  minutes = F32(warm_seconds) / 60
  srgb(0x3df5a0)
    .mix(srgb(0xffe838), saturate(minutes / 20))
    .mix(srgb(0xff3030), saturate((minutes - 20) / 40))
    .mix(srgb(0xd838ff), saturate((minutes - 60) / 60))
}

fn plate(item: FoodReading, corner: Vec2) -> Shape {
  box(corner.x, corner.y, F32(item.kind.width), F32(item.kind.height), 0x101a2e).rounded(0.6)
}

// This goes behind all the food, so neighbors can hide it.
pub fn glow(item: FoodReading, corner: Vec2) -> Shape {
  spread = 0.9 + saturate(F32(item.warm_seconds) / 3600)
  plate(item, corner).grown(0.35).painted(color(item.warm_seconds)).blurred(spread).faded(0.6)
}

// Rings a food's picture from inside its own space, where no neighbor can reach. A dark edge parts
// one ring from the next.
pub fn ringed(item: FoodReading, corner: Vec2, picture: [Shape]) -> List<Shape> {
  backing = plate(item, corner)
  edge = backing.grown(-0.22).rounded(0.5).outlined(0.46)
  ring = backing.grown(-0.25).rounded(0.5).outlined(0.28).painted(color(item.warm_seconds))
  [backing.faded(0.88)][..] + picture + [edge, ring]
}
