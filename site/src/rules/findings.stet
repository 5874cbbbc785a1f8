// What can be learned about one gallery by looking at it.
import shading { Vec2, vec2 }
import ./larva { Larva, Stage }
import ./sheet { GalleryId, Sheet }
import ./species { Species }
import ./world { World }

// A young tunnel is too thin to point at exactly, so a miss by this many bits still finds it.
const slack = 6

pub type Finding =
  | nursery(species: Species, eggs: Int, chambers: Int)
  | larva(species: Species, stage: Stage, percent_fed: Int)

pub fn gallery_near(sheet: Sheet, point: Vec2) -> GalleryId? {
  var nearest: GalleryId? = none, least = slack * slack + 1
  for down in -slack..=slack {
    for across in -slack..=slack {
      squared = across * across + down * down
      if squared < least and sheet.under(point + vec2(F32(across), F32(down))) is :eaten(id) {
        (nearest, least) = (id, squared)
      }
    }
  }

  nearest
}

pub fn larva_in(world: World, id: GalleryId) -> Larva? {
  world.larvae.first_where(larva => larva.gallery == id)
}

pub fn examine(world: World, id: GalleryId) -> Finding? {
  if larva_in(world, id) is some(larva) {
    percent = world.sheet.galleries[id].eaten * 100 / larva.species.full_meal
    return Finding.larva(larva.species, larva.stage, min(percent, 100))
  }

  mother = try world.mothers.first_where(it => it.gallery == id)
  brood = world.larvae.filter(larva => larva.nursery == id)
  Finding.nursery(mother.species, brood.size, brood.count(larva => larva.stage is :pupa | :flown))
}
