// One larva, from its egg to the end of its gallery.
import shading { Vec2, direction, noise }
import ./disc { Disc }
import ./senses { Way, sensed_room }
import ./sheet { Gallery, GalleryId, Sheet, carries_on, is_bitten, is_hollowed }
import ./species { Species, hatchling_radius }

// Each bite is this many bits beyond the last.
const stride: F32 = 1.2

// In one bite, a larva turns this much of the way toward the direction that it has chosen.
const agility: F32 = 0.3

// A chamber's radius, as a multiple of its tunnel's. A cornered larva settles for a tighter one.
const roomy_chamber: F32 = 1.7
const tight_chambers: List<F32> = [1.55, 1.4, 1.25, 1.1, 1.0]

// These are in ticks, of which there are 60 in a second.
pub const hatching_ticks = 150
pub const chewing_ticks = 8
pub const pupating_ticks = 540
pub const flying_ticks = 200

pub type Stage = egg | feeding | crowded_out | pupa | flown

// `age` counts bites since hatching, and `rest` is the ticks until it next does something.
pub type Larva {
  pub readonly species: Species,
  pub readonly nursery: GalleryId,
  pub readonly gallery: GalleryId,
  pub readonly head: Disc,
  pub readonly heading: F32,
  pub readonly stage: Stage = :egg,
  pub readonly age: Size = 0,
  pub readonly rest: Size,
}

// Lays an egg in a niche of its own, if there's room for one.
pub fn lay_egg(
  edit sheet: Sheet,
  species: Species,
  nursery: GalleryId,
  at: Vec2,
  heading: F32,
) -> Larva? {
  niche = Disc(at, hatchling_radius)
  gallery = try sheet.begin_gallery(niche, species.full_meal)
  Larva { species, nursery, gallery, head: niche, heading, rest: hatching_ticks }
}

// The sheet asks this larva for its own species' meal, and has a chamber for it if it has pupated.
pub spec fn Larva.agrees_with(self, galleries: [Gallery]) -> Bool {
  @gallery < galleries.size
    and galleries[@gallery].full_meal == @species.full_meal
    and (@stage is not :pupa | :flown or galleries[@gallery].chamber is not none)
}

pub spec fn Larva.is_due_to_feed(self) -> Bool { @stage is :feeding and @rest == 0 }

// A larva that's due to feed takes a bite, makes a chamber or is crowded out. No other touches the
// sheet.
pub spec fn takes_turn(larva: Larva, sheet: Sheet, after: Larva, left: Sheet) -> Bool {
  if not larva.is_due_to_feed() { return left == sheet and after.head == larva.head }
  match after.stage {
    :feeding => bites_toward_room(larva, sheet, after, left)
    :pupa => is_hollowed(sheet, left, larva.gallery, after.head)
    :crowded_out => left == sheet and after.head == larva.head
    :egg | :flown => false
  }
}

// The disc that the sheet loses, and the larva's head, both lie along the roomiest open way.
spec fn bites_toward_room(larva: Larva, sheet: Sheet, after: Larva, left: Sheet) -> Bool {
  is_bitten(sheet, left, larva.gallery, after.head) and any way: Way {
    larva.is_roomiest(sheet, way) and after.head == larva.bite_toward(way)
  }
}

pub fn Larva.step(edit self, edit sheet: Sheet) {
  claim takes_turn(old self, old sheet, self, sheet)
  claim if old @agrees_with(sheet.galleries) { @agrees_with(sheet.galleries) }
  claim carries_on(old sheet, sheet)

  if @rest > 0 {
    @rest -= 1
    return
  }

  match @stage {
    :egg => @stage = :feeding
    :feeding => @feed(edit sheet)
    :pupa => (@stage, @rest) = (:flown, flying_ticks)
    :crowded_out | :flown => {}
  }
}

fn Larva.feed(edit self, edit sheet: Sheet) {
  proved require @is_due_to_feed()
  claim takes_turn(old self, old sheet, self, sheet)
  claim if old @agrees_with(sheet.galleries) { @agrees_with(sheet.galleries) }
  claim carries_on(old sheet, sheet)

  if @pupate(edit sheet, roomy_chamber) or @advance(edit sheet) { return }
  for size in tight_chambers {
    if @pupate(edit sheet, size) { return }
  }

  @stage = :crowded_out
}

// The sheet refuses the chamber until the larva has eaten its fill.
fn Larva.pupate(edit self, edit sheet: Sheet, size: F32) -> Bool {
  claim if result {
    @stage is :pupa and is_hollowed(old sheet, sheet, old @gallery, @head)
  }

  claim if not result { identical(self, old self) and identical(sheet, old sheet) }

  radius = @head.radius() * size
  chamber = Disc(@head.center() + direction(@heading) * (radius - @head.radius()), radius)
  if not sheet.hollow_chamber(@gallery, chamber) { return false }

  // Some take longer than others, so that a brood doesn't all fly at once.
  (@stage, @head, @rest) = (:pupa, chamber, pupating_ticks + @gallery * 97 % 300)
  true
}

// Takes one bite toward the most room, or returns false if every way is blocked.
fn Larva.advance(edit self, edit sheet: Sheet) -> Bool {
  claim if result { bites_toward_room(old self, old sheet, self, sheet) }
  claim if not result { identical(self, old self) and identical(sheet, old sheet) }

  way = @choose_way(sheet) else return false
  bite = @bite_toward(way)
  if not sheet.bite(@gallery, bite) { return false }
  (@head, @heading) = (bite, @heading_toward(way) + @sway())
  (@age, @rest) = (@age + 1, chewing_ticks)
  true
}

spec fn Larva.is_open(self, sheet: Sheet, way: Way) -> Bool {
  sheet.offers_food(@gallery, @bite_toward(way))
}

pub spec fn Larva.is_hemmed_in(self, sheet: Sheet) -> Bool {
  every way: Way { not @is_open(sheet, way) }
}

pub spec fn Larva.is_roomiest(self, sheet: Sheet, chosen: Way) -> Bool {
  @is_open(sheet, chosen) and every way: Way {
    if @is_open(sheet, way) {
      sensed_room(way, @feel(sheet)) <= sensed_room(chosen, @feel(sheet))
    }
  }
}

pub fn Larva.choose_way(self, sheet: Sheet) -> Way? {
  claim (result is none) == @is_hemmed_in(sheet)
  claim if result is some(chosen) { @is_roomiest(sheet, chosen) }

  felt = @feel(sheet)
  rooms = Way.all.map(way => @room_if_open(sheet, way, felt))
  Way.all[try senses.roomiest(rooms)]
}

pub fn Larva.feel(self, sheet: Sheet) -> List<Int> {
  senses.feel(sheet, @head.center(), @heading, @head.radius())
}

fn Larva.room_if_open(self, sheet: Sheet, way: Way, felt: [Int]) -> Int? {
  if @can_go(sheet, way) { senses.room_toward(way, felt) } else { none }
}

// A bite has to hold some fresh bark, or a trapped larva would circle in its own tunnel forever.
fn Larva.can_go(self, sheet: Sheet, way: Way) -> Bool {
  claim result == @is_open(sheet, way)

  bite = @bite_toward(way)
  sheet.fits(@gallery, bite) and sheet.has_under(bite, bit => bit is :bark)
}

fn Larva.heading_toward(self, way: Way) -> F32 {
  @heading + senses.feeler_angle(way.feeler) * agility
}

fn Larva.bite_toward(self, way: Way) -> Disc {
  Disc(@head.center() + direction(@heading_toward(way)) * stride, @species.radius_at(@age + 1))
}

// The bark's fibers nudge a larva's head between bites, so even a lone tunnel meanders.
fn Larva.sway(self) -> F32 { (noise(@head.center() * 0.09) - 0.5) * 0.16 }
