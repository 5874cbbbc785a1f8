// The kinds of beetle. Lengths are in bits of bark, and so is a meal.

// A nursery's entrance hall is `hall_size` times as wide as its tunnel. A larva's tunnel is
// `widest` in radius at the age of `grown_at` bites.
pub table Species | hall_size: F32 | egg_spacing: Size | widest: F32 | grown_at: Size
    | full_meal: Size {
  elm    | 1.2 | 6 | 3.7 | 125 | 700
  ash    | 1.4 | 6 | 3.1 | 60  | 390
  spruce | 2.4 | 9 | 3.2 | 48  | 240
}

pub const hatchling_radius: F32 = 1.15

// The radius of a larva's tunnel after this many bites. It widens slowly at first.
pub fn Species.radius_at(self, age: Size) -> F32 {
  grown = min(F32(age) / F32(@grown_at), 1)
  hatchling_radius + (@widest - hatchling_radius) * grown * (0.55 + 0.45 * grown)
}
