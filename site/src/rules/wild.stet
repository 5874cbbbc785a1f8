// Wild mothers, who fly in by themselves and settle in the widest clearing that they can find.
import math { tau }
import shading { Vec2, direction, random, vec2 }
import ./habits
import ./outline { sheet_size }
import ./senses { bark_along }
import ./sheet { Sheet }
import ./species { Species }

pub const approach_ticks = 150

const places_tried = 80
const narrowest_clearing = 42
const widest_clearing = 200

// A mother who will land at `at` in `ticks_left`.
pub data Arrival { species: Species, at: Vec2, ticks_left: Size = approach_ticks }

// Returns none if no clearing is found that's worth settling in.
pub fn plan_arrival(sheet: Sheet, species: Species, seed: Int) -> Arrival? {
  claim never panics  // A seed comes from the address, so it may be any Int.

  places = List.filled_by(places_tried, k => {
    vec2(random(seed +% k * 2), random(seed +% k * 2 +% 1)) * sheet_size
  })

  middle = try places.max_by(place => clearance(sheet, place))
  room = clearance(sheet, middle)
  if room < narrowest_clearing { return none }

  // An elm beetle bores only one way from her hall, so she lands short of the middle.
  lead = if species is :elm { F32(room) * 0.5 } else { 0 }
  Arrival { species, at: middle - direction(habits.inward_from(middle)) * lead }
}

// How far it is from a place to the nearest gallery, knot or edge, near enough.
fn clearance(sheet: Sheet, place: Vec2) -> Int {
  var nearest = widest_clearing
  for ray in 0..24 {
    nearest = bark_along(sheet, place, direction(F32(ray) * tau / 24), nearest)
  }

  nearest
}
