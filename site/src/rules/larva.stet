// One larva, from its egg to the end of its gallery.
import shading { Vec2, direction, noise, saturate }
import ./disc { Disc }
import ./senses { Way, sensed_room }
import ./sheet { Gallery, GalleryId, Sheet, carries_on, is_bitten, is_hollowed, leaves_others }
import ./species { Species, hatchling_radius }

// Each bite is this many bits beyond the last.
const stride: F32 = 1.2

// In one bite, a larva turns this much of the way toward the direction that it has chosen.
const agility: F32 = 0.3

// The nudge between bites is at most this many radians, which is less than the gentlest turn.
const strongest_nudge: F32 = 0.08

// A chamber's radius, as a multiple of its tunnel's. A cornered larva settles for a tighter one.
const roomy_chamber: F32 = 1.7
const tight_chambers: List<F32> = [1.55, 1.4, 1.25, 1.1]

// These are in ticks, of which there are 60 in a second.
pub const hatching_ticks = 150
pub const chewing_ticks = 8
pub const pupating_ticks = 540
pub const flying_ticks = 200

pub type Stage = egg | feeding | crowded_out | pupa | flown

// `age` counts bites since hatching, and `rest` is the ticks until it next does something.
pub type Larva {
  pub readonly species: Species,
  pub readonly nursery: GalleryId,
  pub readonly gallery: GalleryId,
  pub readonly head: Disc,
  pub readonly heading: F32,
  pub readonly stage: Stage = :egg,
  pub readonly age: Size = 0,
  pub readonly rest: Size,
}

// Lays an egg in a niche of its own, if there's room for one.
pub fn lay_egg(
  edit sheet: Sheet,
  species: Species,
  nursery: GalleryId,
  at: Vec2,
  heading: F32,
) -> Larva? {
  niche = Disc(at, hatchling_radius)
  gallery = try sheet.begin_gallery(niche, species.full_meal)
  Larva { species, nursery, gallery, head: niche, heading, rest: hatching_ticks }
}

// The sheet asks this larva for its own species' meal, and has a disc for each of its bites. Its
// head is its chamber once it has pupated, and till then its latest bite.
pub spec fn Larva.agrees_with(self, galleries: [Gallery]) -> Bool {
  if @gallery >= galleries.size { return false }
  own = galleries[@gallery]
  own.full_meal == @species.full_meal and own.bites.size == @age + 1 and match @stage {
    :egg | :feeding => own.chamber is none and own.bites[@age] == @head
    :crowded_out => own.chamber is none and own.eaten < @species.full_meal
    :pupa | :flown => own.chamber == @head
  }
}

pub spec fn Larva.is_due_to_feed(self) -> Bool { @stage is :feeding and @rest == 0 }

// A larva that's due to feed takes a bite, makes a chamber or, if it's hemmed in, is crowded out.
// Any other stays where it is, and leaves the sheet alone.
pub spec fn takes_turn(larva: Larva, sheet: Sheet, after: Larva, left: Sheet) -> Bool {
  stays =
    left == sheet and identical(after, Larva { ..larva, stage: after.stage, rest: after.rest })
  if not larva.is_due_to_feed() {
    return stays and (after.stage is :crowded_out) == (larva.stage is :crowded_out)
  }

  match after.stage {
    :feeding => bites_toward_room(larva, sheet, after, left)
    :pupa => is_hollowed(sheet, left, larva.gallery, after.head)
    :crowded_out => stays and larva.is_hemmed_in(sheet)
    :egg | :flown => false
  }
}

// The disc that the sheet loses, and the larva's head, both lie along the roomiest open way.
spec fn bites_toward_room(larva: Larva, sheet: Sheet, after: Larva, left: Sheet) -> Bool {
  is_bitten(sheet, left, larva.gallery, after.head) and any way: Way {
    larva.is_roomiest(sheet, way)
      and after.head == larva.bite_toward(way)
      and turns_toward(way, larva.heading, after.heading)
  }
}

// Even with its nudge, a larva ends up turned to the side that it chose, and one that went straight
// on has strayed by less than the gentlest turn. A heading is never wrapped, so the limit leaves
// out a larva that has gone round 1,500 times, whose heading would be too coarse.
spec fn turns_toward(way: Way, before: F32, after: F32) -> Bool {
  opaque
  if not (-10_000 <= before <= 10_000) { return true }
  match way {
    :bear_left | :left | :hard_left => after < before
    :bear_right | :right | :hard_right => after > before
    :ahead => (after - before).abs() < senses.feeler_angle(Way.bear_right.feeler) * agility
  }
}

pub fn Larva.step(edit self, edit sheet: Sheet) {
  proved require @agrees_with(sheet.galleries)
  claim takes_turn(old self, old sheet, self, sheet)
  claim @agrees_with(sheet.galleries) and @gallery == old @gallery and @nursery == old @nursery
  claim carries_on(old sheet, sheet)
    and leaves_others(old sheet.galleries, sheet.galleries, @gallery)

  if @rest > 0 {
    @rest -= 1
    return
  }

  match @stage {
    :egg => @stage = :feeding
    :feeding => @feed(edit sheet)
    :pupa => (@stage, @rest) = (:flown, flying_ticks)
    :crowded_out | :flown => {}
  }
}

fn Larva.feed(edit self, edit sheet: Sheet) {
  proved require @is_due_to_feed() and @agrees_with(sheet.galleries)
  claim takes_turn(old self, old sheet, self, sheet)
  claim @agrees_with(sheet.galleries) and @gallery == old @gallery and @nursery == old @nursery
  claim carries_on(old sheet, sheet)

  if @pupate(edit sheet, @chamber(roomy_chamber)) or @advance(edit sheet) { return }
  for size in tight_chambers {
    invariant identical(self, old self) and identical(sheet, old sheet)

    if @pupate(edit sheet, @chamber(size)) { return }
  }

  // There's always room where its head already is, so only a hungry larva goes without.
  if not @pupate(edit sheet, copy @head) { @stage = :crowded_out }
}

fn Larva.chamber(self, size: F32) -> Disc {
  radius = @head.radius() * size
  Disc(@head.center() + direction(@heading) * (radius - @head.radius()), radius)
}

// The sheet refuses the chamber until the larva has eaten its fill.
fn Larva.pupate(edit self, edit sheet: Sheet, chamber: Disc) -> Bool {
  proved require @stage is :feeding and @agrees_with(sheet.galleries)
  claim if chamber == old @head { result == old sheet.galleries[@gallery].is_full() }
  claim if result {
    @stage is :pupa and is_hollowed(old sheet, sheet, old @gallery, @head)
  }

  claim if not result { identical(self, old self) and identical(sheet, old sheet) }

  if not sheet.hollow_chamber(@gallery, chamber) { return false }

  // Some take longer than others, so that a brood doesn't all fly at once.
  (@stage, @head, @rest) = (:pupa, chamber, pupating_ticks + @gallery * 97 % 300)
  true
}

// Takes one bite toward the most room, or returns false if every way is blocked.
fn Larva.advance(edit self, edit sheet: Sheet) -> Bool {
  proved require @stage is :feeding and @agrees_with(sheet.galleries)
  claim result == not old @is_hemmed_in(sheet)
  claim if result { bites_toward_room(old self, old sheet, self, sheet) }
  claim if not result { identical(self, old self) and identical(sheet, old sheet) }

  way = @choose_way(sheet) else return false
  bite = @bite_toward(way)
  if not sheet.bite(@gallery, bite) { return false }
  (@head, @heading) = (bite, @heading_after(way))
  (@age, @rest) = (@age + 1, chewing_ticks)
  true
}

spec fn Larva.is_open(self, sheet: Sheet, way: Way) -> Bool {
  sheet.offers_food(@gallery, @bite_toward(way))
}

pub spec fn Larva.is_hemmed_in(self, sheet: Sheet) -> Bool {
  every way: Way { not @is_open(sheet, way) }
}

pub spec fn Larva.is_roomiest(self, sheet: Sheet, chosen: Way) -> Bool {
  @is_open(sheet, chosen) and every way: Way {
    if @is_open(sheet, way) {
      sensed_room(way, @feel(sheet)) <= sensed_room(chosen, @feel(sheet))
    }
  }
}

pub fn Larva.choose_way(self, sheet: Sheet) -> Way? {
  claim (result is none) == @is_hemmed_in(sheet)
  claim if result is some(chosen) { @is_roomiest(sheet, chosen) }

  felt = @feel(sheet)
  rooms = Way.all.map(way => @room_if_open(sheet, way, felt))
  Way.all[try senses.roomiest(rooms)]
}

pub fn Larva.feel(self, sheet: Sheet) -> List<Int> {
  senses.feel(sheet, @head.center(), @heading, @head.radius())
}

fn Larva.room_if_open(self, sheet: Sheet, way: Way, felt: [Int]) -> Int? {
  if @can_go(sheet, way) { senses.room_toward(way, felt) } else { none }
}

// A bite has to hold some fresh bark, or a trapped larva would circle in its own tunnel forever.
fn Larva.can_go(self, sheet: Sheet, way: Way) -> Bool {
  claim result == @is_open(sheet, way)

  bite = @bite_toward(way)
  sheet.fits(@gallery, bite) and sheet.has_under(bite, bit => bit is :bark)
}

fn Larva.heading_toward(self, way: Way) -> F32 {
  @heading + senses.feeler_angle(way.feeler) * agility
}

fn Larva.heading_after(self, way: Way) -> F32 {
  claim turns_toward(way, @heading, result)

  spec turn = senses.feeler_angle(way.feeler) * agility
  prove if way is :bear_left | :left | :hard_left { -0.28 <= turn <= -0.089 }
  prove if way is :bear_right | :right | :hard_right { 0.089 <= turn <= 0.28 }
  proof nudge_is_outweighed(@heading, turn, @sway())
  @heading_toward(way) + @sway()
}

fn Larva.bite_toward(self, way: Way) -> Disc {
  Disc(@head.center() + direction(@heading_toward(way)) * stride, @species.radius_at(@age + 1))
}

// The bark's fibers nudge a larva's head between bites, so even a lone tunnel meanders.
fn Larva.sway(self) -> F32 {
  claim -strongest_nudge <= result <= strongest_nudge

  (saturate(noise(@head.center() * 0.09)) - 0.5) * (2 * strongest_nudge)
}

// The gentlest turn is 0.09 and the hardest 0.27. These limits leave room for rounding.
proof fn nudge_is_outweighed(heading: F32, turn: F32, nudge: F32) {
  require -strongest_nudge <= nudge <= strongest_nudge

  spec is_fine = -10_000 <= heading <= 10_000
  claim if is_fine and -0.28 <= turn <= -0.089 { heading + turn + nudge < heading }
  claim if is_fine and 0.089 <= turn <= 0.28 { heading + turn + nudge > heading }
  claim if is_fine and turn == 0 { (heading + turn + nudge - heading).abs() < 0.089 }
}
