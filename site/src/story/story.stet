// All that has been done to a sheet, and when. Everything else about it follows from that.
import ./scene { Act, Outset }

// An act comes after its tick has passed, so it's part of that moment.
pub data Deed { tick: Size, act: Act }

// `end` is the latest tick that the story has reached.
pub type Story {
  pub readonly outset: Outset,
  pub readonly deeds: List<Deed> = [],
  pub readonly end: Size = 0,
}
  claim every deed in @deeds { deed.tick <= @end }
  claim every later in 0..@deeds.size {
    every earlier in 0..later { @deeds[earlier].tick <= @deeds[later].tick }
  }

pub fn Story.new(outset: Outset) -> Story { Story { outset } }

pub fn Story.reach(edit self, tick: Size) { @end = max(@end, tick) }

// Ends the story with this deed, and drops all that was later.
pub fn Story.end_with(edit self, deed: Deed) {
  while @deeds.last() is some(last) and last.tick > deed.tick { _ = @deeds.pop() }
  @deeds.push(deed)
  @end = deed.tick
}

// The deeds that added a tunnel or a knot.
pub fn Story.marks(self) -> List<Deed> {
  @deeds.filter(deed => deed.act is :start_tunnel(_, _) | :add_knot(_))
}

// How many deeds two stories begin with in common.
pub fn Story.shared_with(self, other: Story) -> Size {
  for k, deed in @deeds {
    if other.deeds.get(k) != deed { return k }
  }

  @deeds.size
}

// A story, and one moment of it.
pub data Place { story: Story, tick: Size } where tick <= story.end
