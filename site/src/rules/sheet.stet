// The sheet of bark, as a grid of bits, and the galleries that have been eaten out of it. Other
// modules can only change a Sheet through these methods, so its rules hold whatever a beetle tries.
import shading { Vec2 }
import ./disc { Disc }

pub const width = 1360
pub const height = 800

// At least this many bits stand between any two galleries.
pub const wall = 2

// The claims below go by `wall` too, so they'd all hold of a wall of nothing.
claim wall >= 2

// A hard bit can't be eaten. It's part of a knot, or lies beyond the sheet's ragged edge.
pub type Bit = bark | hard | eaten(by: GalleryId)
pub type GalleryId = Size

// `eaten` counts the bits of the tunnel, and `hollowed` those of the chamber, which aren't food.
// A mother's gallery has no `full_meal`, since it never ends in a chamber.
pub data Gallery {
  full_meal: Int?,
  bites: List<Disc> = [],
  eaten: Int = 0,
  chamber: Disc? = none,
  hollowed: Int = 0,
}

pub type Sheet { bits: List<Bit>, pub readonly galleries: List<Gallery> = [] }
  where bits.size == width * height
  // A wall always remains between neighboring galleries.
  claim has_walls(@bits)
  // Each gallery is credited with exactly the bits that it holds, so no bit feeds anyone twice.
  claim every id, gallery in @galleries { gallery.eaten + gallery.hollowed == area(@bits, id) }
  // All that a tunnel holds counts toward its meal.
  claim every gallery in @galleries { gallery.chamber is not none or gallery.hollowed == 0 }
  claim every bit in @bits {
    if bit is :eaten(id) { id < @galleries.size }
  }
  // The picture is drawn from each gallery's discs, and those cover exactly the bits that it holds.
  claim every id, gallery in @galleries { is_drawn_truly(@bits, id, gallery) }
  // There's no chamber without a full meal.
  claim every gallery in @galleries {
    gallery.chamber is none or (gallery.full_meal is some(meal) and gallery.eaten >= meal)
  }
  // Each bit of bark is eaten at most once.
  claim every method { carries_on(old self, self) }

spec fn has_walls(bits: [Bit]) -> Bool {
  every x: Int {
    every y: Int {
      if bit_at(bits, x, y) is :eaten(id) { is_clear_of_others(bits, x, y, id) }
    }
  }
}

spec fn is_clear_of_others(bits: [Bit], x: Int, y: Int, id: GalleryId) -> Bool {
  every near_y in y - wall..y + wall + 1 {
    every near_x in x - wall..x + wall + 1 {
      if bit_at(bits, near_x, near_y) is :eaten(other) { other == id }
    }
  }
}

spec fn area(bits: [Bit], id: GalleryId) -> Int { bits.count(bit => bit == :eaten(id)) }

spec fn is_drawn_truly(bits: [Bit], id: GalleryId, gallery: Gallery) -> Bool {
  every x: Int {
    every y: Int { (bit_at(bits, x, y) == :eaten(id)) == gallery.covers(x, y) }
  }
}

spec fn Gallery.covers(self, x: Int, y: Int) -> Bool {
  (any bite in @bites { bite.covers(x, y) }) or (@chamber is some(disc) and disc.covers(x, y))
}

// An eaten bit has stayed with its gallery, a hard bit has stayed hard, and galleries only grow.
pub spec fn carries_on(before: Sheet, after: Sheet) -> Bool {
  only_loses_bark(before.bits, after.bits)
    and before.galleries.size <= after.galleries.size
    and every id, was in before.galleries { after.galleries[id].has_grown_from(was) }
}

spec fn only_loses_bark(before: [Bit], after: [Bit]) -> Bool {
  every x: Int {
    every y: Int {
      if bit_at(before, x, y) != :bark { bit_at(after, x, y) == bit_at(before, x, y) }
    }
  }
}

// The picture stamps each disc just once, so discs are only added at the end, and a chamber is
// last.
spec fn Gallery.has_grown_from(self, was: Gallery) -> Bool {
  @full_meal == was.full_meal
    and (was.chamber is none or self == was)
    and was.bites.size <= @bites.size
    and every k, bite in was.bites { @bites[k] == bite }
}

pub fn Sheet.new(is_bark: fn(Int, Int) -> Bool) -> Sheet {
  var bits = List.filled(width * height, Bit.bark)
  for y in 0..height {
    for x in 0..width {
      if not is_bark(x, y) { bits[y * width + x] = :hard }
    }
  }

  Sheet { bits }
}

pub fn Sheet.at(self, x: Int, y: Int) -> Bit { bit_at(@bits, x, y) }

pub fn Sheet.under(self, point: Vec2) -> Bit {
  @at(point.x.floor().to_int_clamped(-1, width), point.y.floor().to_int_clamped(-1, height))
}

fn bit_at(bits: [Bit], x: Int, y: Int) -> Bit {
  if 0 <= x < width and 0 <= y < height { bits[y * width + x] } else { :hard }
}

// Begins a gallery with one bite, if there's room. It may have a chamber after `full_meal` bits.
pub fn Sheet.begin_gallery(edit self, first_bite: Disc, full_meal: Int?) -> GalleryId? {
  claim (result is not none) == old @fits(@galleries.size, first_bite)
  claim if result is some(id) {
    id == old @galleries.size
      and @galleries.size == id + 1
      and leaves_others(old @galleries, @galleries, id)
      and is_carved(old @bits, @bits, id, first_bite)
      and @galleries[id] == Gallery { full_meal, bites: [first_bite], eaten: @galleries[id].eaten }
  } else {
    identical(self, old self)
  }

  if not @fits(@galleries.size, first_bite) { return none }
  id = @open_gallery(full_meal)
  _ = @bite(id, first_bite)
  id
}

fn Sheet.open_gallery(edit self, full_meal: Int?) -> GalleryId {
  @galleries.push(Gallery { full_meal })
  @galleries.size - 1
}

// Whether a gallery could take in the whole of this disc.
pub fn Sheet.fits(self, id: GalleryId, disc: Disc) -> Bool {
  claim result == is_all_open(@bits, id, disc)

  for y in disc.top()..disc.bottom() {
    for x in disc.left()..disc.right() {
      if disc.covers(x, y) and not is_open(@bits, x, y, id) { return false }
    }
  }

  true
}

// The disc holds some fresh bark, and nothing that's hard, another's or part of another's wall.
pub spec fn Sheet.offers_food(self, id: GalleryId, disc: Disc) -> Bool {
  opaque
  is_all_open(@bits, id, disc) and any y: Int {
    any x: Int { disc.covers(x, y) and bit_at(@bits, x, y) == :bark }
  }
}

spec fn is_all_open(bits: [Bit], id: GalleryId, disc: Disc) -> Bool {
  every y: Int {
    every x: Int {
      if disc.covers(x, y) { may_take(bits, x, y, id) }
    }
  }
}

spec fn may_take(bits: [Bit], x: Int, y: Int, id: GalleryId) -> Bool {
  bit = bit_at(bits, x, y)
  bit == :eaten(id) or (bit == :bark and is_clear_of_others(bits, x, y, id))
}

fn is_open(bits: [Bit], x: Int, y: Int, id: GalleryId) -> Bool {
  proved require bits.size == width * height
  claim result == may_take(bits, x, y, id)

  match bit_at(bits, x, y) {
    :hard => return false
    :eaten(owner) => return owner == id
    :bark => {}
  }

  for near_y in y - wall..y + wall + 1 {
    for near_x in x - wall..x + wall + 1 {
      if bit_at(bits, near_x, near_y) is :eaten(other) and other != id { return false }
    }
  }

  true
}

// Lengthens a tunnel by a whole disc, or returns false and changes nothing.
pub fn Sheet.bite(edit self, id: GalleryId, disc: Disc) -> Bool {
  require id < @galleries.size
  claim result == old (@galleries[id].chamber is none and @fits(id, disc))
  claim if result { is_bitten(old self, self, id, disc) } else { identical(self, old self) }

  if @galleries[id].chamber is not none or not @fits(id, disc) { return false }
  @galleries[id].eaten += carve(edit @bits, id, disc)
  @galleries[id].bites.push(disc)
  true
}

// Ends a well-fed tunnel in a round chamber, or returns false and changes nothing.
pub fn Sheet.hollow_chamber(edit self, id: GalleryId, disc: Disc) -> Bool {
  require id < @galleries.size
  spec before = old @galleries[id]
  claim result == (before.chamber is none and before.is_full() and old @fits(id, disc))
  claim if result { is_hollowed(old self, self, id, disc) } else { identical(self, old self) }

  if @galleries[id].chamber is not none or not @galleries[id].is_full() { return false }
  if not @fits(id, disc) { return false }
  @galleries[id].hollowed += carve(edit @bits, id, disc)
  @galleries[id].chamber = disc
  true
}

// Turns a disc of uneaten bark into a knot, or returns false and changes nothing.
pub fn Sheet.harden(edit self, disc: Disc) -> Bool {
  claim every at, was in old @bits { @bits[at] == was or (was == :bark and @bits[at] == :hard) }
  claim identical(@galleries, old @galleries)
  claim result == old @is_all(:bark, disc)
  claim if result { @is_all(:hard, disc) } else { identical(self, old self) }
  claim every y: Int {
    every x: Int { disc.covers(x, y) or @at(x, y) == old @at(x, y) }
  }

  if @has_under(disc, bit => bit is not :bark) { return false }
  for y in disc.top()..disc.bottom() {
    for x in disc.left()..disc.right() {
      invariant is_filled_up_to(old @bits, @bits, :hard, disc, x, y)

      if disc.covers(x, y) and bit_at(@bits, x, y) is :bark { @bits[y * width + x] = :hard }
    }
  }

  true
}

pub spec fn Sheet.is_all(self, bit: Bit, disc: Disc) -> Bool {
  every y: Int {
    every x: Int {
      if disc.covers(x, y) { bit_at(@bits, x, y) == bit }
    }
  }
}

// Whether any bit that the disc covers passes a test.
pub fn Sheet.has_under(self, disc: Disc, passes: fn(Bit) -> Bool) -> Bool {
  claim result == any y: Int {
    any x: Int { disc.covers(x, y) and passes(bit_at(@bits, x, y)) }
  }

  for y in disc.top()..disc.bottom() {
    for x in disc.left()..disc.right() {
      if disc.covers(x, y) and passes(@at(x, y)) { return true }
    }
  }

  false
}

pub fn Gallery.is_full(self) -> Bool { @full_meal is some(meal) and @eaten >= meal }

// All that has changed is that one tunnel has taken in this disc.
pub spec fn is_bitten(before: Sheet, after: Sheet, id: GalleryId, disc: Disc) -> Bool {
  is_carved(before.bits, after.bits, id, disc)
    and id < before.galleries.size == after.galleries.size
    and leaves_others(before.galleries, after.galleries, id)
    and after.galleries[id].bites == before.galleries[id].bites + [disc]
    and after.galleries[id].chamber is none
}

// All that has changed is that one tunnel has ended in this chamber, which wasn't food.
pub spec fn is_hollowed(before: Sheet, after: Sheet, id: GalleryId, disc: Disc) -> Bool {
  is_carved(before.bits, after.bits, id, disc)
    and id < before.galleries.size == after.galleries.size
    and leaves_others(before.galleries, after.galleries, id)
    and after.galleries[id].bites == before.galleries[id].bites
    and after.galleries[id].eaten == before.galleries[id].eaten
    and after.galleries[id].chamber == disc
}

pub spec fn leaves_others(before: [Gallery], after: [Gallery], id: GalleryId) -> Bool {
  before.size <= after.size and every other, was in before { other == id or after[other] == was }
}

// The bark under the disc has gone to this gallery, and every other bit is as it was. So a bit
// that's been eaten is never eaten again, and a hard one is never eaten at all.
spec fn is_carved(before: [Bit], after: [Bit], id: GalleryId, disc: Disc) -> Bool {
  every x: Int {
    every y: Int {
      was = bit_at(before, x, y)
      bit_at(after, x, y) == if was == :bark and disc.covers(x, y) { :eaten(id) } else { was }
    }
  }
}

// Returns how many bits were eaten.
fn carve(edit bits: List<Bit>, id: GalleryId, disc: Disc) -> Int {
  proved require bits.size == width * height
  claim bits.size == width * height and is_carved(old bits, bits, id, disc)
  claim every other: GalleryId {
    area(bits, other) == area(old bits, other) + if other == id { result } else { 0 }
  }

  claim every at, bit in bits { bit == (old bits)[at] or bit == :eaten(id) }

  var count = 0
  for y in disc.top()..disc.bottom() {
    for x in disc.left()..disc.right() {
      invariant is_filled_up_to(old bits, bits, :eaten(id), disc, x, y)

      if disc.covers(x, y) and bit_at(bits, x, y) is :bark {
        bits[y * width + x] = :eaten(id)
        count += 1
      }
    }
  }

  count
}

spec fn is_filled_up_to(
  before: [Bit],
  after: [Bit],
  filling: Bit,
  disc: Disc,
  column: Int,
  row: Int,
) -> Bool {
  after.size == width * height and every x: Int {
    every y: Int {
      was = bit_at(before, x, y)
      is_done = y < row or (y == row and x < column)
      bit_at(after, x, y)
        == if is_done and was == :bark and disc.covers(x, y) { filling } else { was }
    }
  }
}
