// Marks the gallery that's being studied, and shows what its larva can sense.
import shading { direction, srgb }
import ../rules/findings { larva_in }
import ../rules/larva { Larva }
import ../rules/senses { feeler_angle }
import ../rules/sheet { GalleryId, Sheet }
import ../rules/world { World }
import ./beads { Bead }

const turquoise = srgb(0x35d6c8)
const sensed = srgb(0x0b6f78)
const chosen = srgb(0xffffff)

pub fn beads_for(world: World, studied: GalleryId?) -> List<Bead> {
  id = studied else return []
  var beads = world.sheet.galleries[id].bites.map(bite => {
    Bead { center: bite.center(), radius: bite.radius() * 0.65, color: turquoise, roundness: 0 }
  })

  if larva_in(world, id) is some(larva) and larva.stage is :feeding {
    add_feelers(edit beads, larva, world.sheet)
  }

  beads
}

// Each feeler is as long as the uneaten bark that it finds, and the chosen way is white.
fn add_feelers(edit beads: List<Bead>, larva: Larva, sheet: Sheet) {
  way = larva.choose_way(sheet)
  for feeler, length in larva.feel(sheet) {
    toward = direction(larva.heading + feeler_angle(feeler))
    (color, radius) = if way?.feeler == feeler { (chosen, F32(0.7)) } else { (sensed, F32(0.32)) }
    for half_bits in 0..length * 2 {
      center = larva.head.center() + toward * (larva.head.radius() + 1 + F32(half_bits) / 2)
      beads.push(Bead { center, radius, color, roundness: 0 })
    }
  }
}
