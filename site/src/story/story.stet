// All that has been done to a sheet, and when. Everything else about it follows from that.
import ./scene { Act, Outset }

// An act comes after its tick has passed, so it's part of that moment.
pub data Deed { tick: Size, act: Act }

// `==` alone would take -0 for 0.
fn Deed.is_identical(self, other: Deed) -> Bool {
  claim if result { identical(self, other) }

  self == other and point_bits(@act) == point_bits(other.act)
}

fn point_bits(act: Act) -> (u32, u32)? {
  match act {
    :start_tunnel(_, at) | :extend_tunnel(at) | :add_knot(at) => (at.x.bits(), at.y.bits())
    :finish_tunnel | :welcome_wild(_) | :close(_) => none
  }
}

// `end` is the latest tick that the story has reached.
pub type Story {
  pub readonly outset: Outset,
  pub readonly deeds: List<Deed> = [],
  pub readonly end: Size = 0,
}
  claim every deed in @deeds { deed.tick <= @end }
  claim every later in 0..@deeds.size {
    every earlier in 0..later { @deeds[earlier].tick <= @deeds[later].tick }
  }

pub fn Story.new(outset: Outset) -> Story { Story { outset } }

pub fn Story.reach(edit self, tick: Size) { @end = max(@end, tick) }

// Ends the story with this deed, and drops all that was later.
pub fn Story.end_with(edit self, deed: Deed) {
  spec was = old @deeds
  claim @outset == old @outset and @end == deed.tick
  claim 1 <= @deeds.size <= was.size + 1 and identical(@deeds, was[..@deeds.size - 1] + [deed])
  claim every k, earlier in was { (k < @deeds.size - 1) == (earlier.tick <= deed.tick) }

  while @deeds.last() is some(last) and last.tick > deed.tick { _ = @deeds.pop() }
  @deeds.push(deed)
  @end = deed.tick
}

// It still has every deed that it had up to this tick.
pub spec fn Story.keeps(self, was: Story, tick: Size) -> Bool {
  every k, deed in was.deeds {
    if deed.tick <= tick { k < @deeds.size and identical(@deeds[k], deed) }
  }
}

// The deeds that added a tunnel or a knot.
pub fn Story.marks(self) -> List<Deed> {
  @deeds.filter(deed => deed.act is :start_tunnel(_, _) | :add_knot(_))
}

// How many deeds two stories begin with in common.
pub fn Story.shared_with(self, other: Story) -> Size {
  claim result <= @deeds.size and result <= other.deeds.size
  claim every k in 0..result { identical(@deeds[k], other.deeds[k]) }

  for k, deed in @deeds {
    if not (other.deeds.get(k) is some(theirs) and deed.is_identical(theirs)) { return k }
  }

  @deeds.size
}

// A story, and one moment of it.
pub data Place { story: Story, tick: Size } where tick <= story.end
