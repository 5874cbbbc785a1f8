// The kinds of beetle. Lengths are in bits of bark, and so is a meal.

// A larva's tunnel is `widest` in radius once it has taken `growing_bites`.
pub table Species | egg_spacing: Size | widest: F32 | growing_bites: Size | full_meal: Size {
  elm             | 6                 | 3.7         | 125                 | 700
  ash             | 6                 | 2.9         | 70                  | 330
  spruce          | 9                 | 3.2         | 48                  | 240
}

pub const hatchling_radius: F32 = 1.15

// The radius of a larva's tunnel after this many bites. It widens slowly at first.
pub fn Species.radius_at(self, age: Size) -> F32 {
  grown = min(F32(age) / F32(@growing_bites), 1)
  hatchling_radius + (@widest - hatchling_radius) * grown * (0.55 + 0.45 * grown)
}
