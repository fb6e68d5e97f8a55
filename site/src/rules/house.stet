// The rest of the house, whose air comes into the kitchen.

// How warm it is, in whole degrees.
pub type Warmth = Int where 15 <= it <= 30

pub const usual_warmth: Warmth = 21
