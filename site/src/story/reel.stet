// A story, and the one moment of it that's on show. A sheet can't be run backward, so an earlier
// moment is reached by telling the story again, from a still that was kept along the way.
import ../rules/sheet { carries_on }
import ./scene { Act, Scene, ticks_per_second }
import ./story { Deed, Place, Story }
import ./telling { told }

// Stills are about this much effort apart, which takes a browser a few hundredths of a second. Each
// holds a whole sheet, so a long story's are thinned out.
const still_spacing = 12_000
const most_stills = 20

const longest_hop = ticks_per_second

// A scene, and how many of the story's deeds have been done in it.
data Still { scene: Scene, done: Size = 0 }

// `splices` counts the times that the scene on show has been swapped for another, which needn't
// carry on from it. `stills` are in order, and each was taken before the deeds of its own tick.
pub type Reel {
  pub readonly story: Story,
  shown: Still,
  stills: List<Still>,
  pub readonly splices: Int = 0,
}
  // However it was reached, the scene on show is what this story gives when it's told from bare
  // bark up to this tick, with all of the deeds so far and none that's later.
  claim @shown.is_on_the_way(@story) and @shown.is_up_to_date(@story)
  claim every still in @stills { still.is_on_the_way(@story) }
  // Until it's spliced, an eaten bit stays with its gallery.
  claim every method {
    @story.outset == old @story.outset
      and @splices >= old @splices
      and (@splices > old @splices or carries_on(old @scene().world.sheet, @scene().world.sheet))
  }

// The story passes through this still, though it may have more to do in the same tick.
spec fn Still.is_on_the_way(self, story: Story) -> Bool {
  @done <= story.deeds.size
    and @is_within(story)
    and (every k in 0..@done { story.deeds[k].tick <= @now() })
    and @scene.world.seed == story.outset.seed
    and identical(some(@scene), told(story.outset, story.deeds[..@done], @now()))
}

spec fn Still.is_up_to_date(self, story: Story) -> Bool {
  every k in @done..story.deeds.size { story.deeds[k].tick > @now() }
}

// A moment of a story is the same, bit for bit and creature for creature, however it's reached.
pub proof fn a_moment_is_always_the_same(one: Reel, other: Reel) {
  require one.story.outset == other.story.outset and identical(one.story.deeds, other.story.deeds)
  require one.now() == other.now()
  claim identical(one.scene(), other.scene())
}

// Shows a story's first moment.
pub fn Reel.new(story: Story) -> Reel {
  first = Still { scene: Scene(story.outset) }
  Reel { story, shown: first.resumed(story), stills: [first] }
}

pub fn Reel.scene(self) -> read Scene { @shown.scene }
pub fn Reel.now(self) -> Size { @shown.now() }
pub fn Reel.is_at_end(self) -> Bool { @now() == @story.end }
pub fn Reel.place(self) -> Place { Place { story: @story, tick: @now() } }

fn Still.now(self) -> Size { @scene.world.ticks }

// Roughly how much work it took to get here. A bite takes about as long as three idle ticks.
fn Still.effort(self) -> Int {
  @now() + 3 * @scene.world.sheet.galleries.sum(gallery => gallery.bites.size)
}

// Goes on by a tick, which lengthens the story if it's at its end. Returns what Scene.step does.
pub fn Reel.step(edit self) -> Bool {
  claim @now() == old @now() + 1 and @splices == old @splices
  claim identical(@story.deeds, old @story.deeds) and @story.end == max(old @story.end, @now())
  claim if old (@scene().wait > 0 or not @scene().welcomes_wild) {
    @scene().wait >= old @scene().wait - 1
      and (old @scene().world.arrival is not none or @scene().world.arrival is none)
  }

  is_full = @shown.scene.step()
  @story.reach(@shown.now())
  if @shown.now() % ticks_per_second == 0 { keep_if_due(edit @stills, @shown) }
  @shown.do_deeds(@story)
  is_full
}

fn keep_if_due(edit stills: List<Still>, still: Still) {
  claim every kept in stills {
    identical(kept, still) or any was in old stills { identical(kept, was) }
  }

  at = latest_by(stills, still.now())
  if still.effort() - stills[at].effort() < still_spacing { return }
  stills.insert(at + 1, still)
  if stills.size <= most_stills { return }

  // The one that goes is the one that leaves the smallest gap.
  gaps = List.filled_by(stills.size - 2, k => (stills[k + 2].effort() - stills[k].effort(), k + 1))
  (_, least_missed) = gaps.min() else panic("there are several stills")
  _ = stills.remove(least_missed)
}

// The position of the latest still that isn't after this tick.
fn latest_by(stills: [Still], tick: Size) -> Size {
  stills.find_last_where(still => still.now() <= tick) else panic("the first still is always kept")
}

// Only a forged link can have a deed that's refused, and that does nothing.
fn Still.do_deeds(edit self, story: Story) {
  proved require @is_on_the_way(story)
  claim @is_on_the_way(story) and @is_up_to_date(story) and @now() == old @now()
  claim carries_on(old @scene.world.sheet, @scene.world.sheet)
  claim @scene.wait >= old @scene.wait
  claim if old @scene.world.arrival is none { @scene.world.arrival is none }

  while story.deeds.get(@done) is some(deed) and deed.tick == @now() {
    @scene.apply(deed.act) catch _ {}
    @done += 1
  }
}

// Does something at this moment, which becomes the story's end, unless it's refused.
pub fn Reel.record(edit self, act: Act) {
  claim if fails { identical(self, old self) } else { @is_at_end() }
  claim @now() == old @now() and @splices == old @splices
  claim @story.keeps(old @story, @now())
  claim if succeeds {
    identical(@story.deeds.last(), some(Deed { tick: @now(), act }))
  }

  @shown.scene.apply(act)
  now = @shown.now()
  @story.end_with(Deed { tick: now, act })
  @shown.done += 1
  @stills.retain(still => still.now() <= now)
}

// A tick on the way to this one that's quick to wind to. Only going forward can be slow, since
// there are stills all along the part of a story that's been shown.
pub fn Reel.hop_toward(self, tick: Size) -> Size {
  claim if tick <= @now() { result == tick } else { @now() < result <= tick }

  min(tick, max(@now(), @stills[latest_by(@stills, tick)].now()) + longest_hop)
}

pub fn Reel.wind_to(edit self, tick: Size) {
  require tick <= @story.end
  claim @now() == tick and identical(@story, old @story)

  at = latest_by(@stills, tick)
  if tick < @now() or @now() < @stills[at].now() {
    @shown = @stills[at].resumed(@story)
    @splices += 1
  }

  @run_to(tick)
}

// Goes to a moment of another story of the same sheet, and keeps the stills that the two share.
pub fn Reel.return_to(edit self, place: Place) {
  require place.story.outset == @story.outset
  claim identical(@place(), place)

  shared = @story.shared_with(place.story)
  @stills.retain(still => still.done <= shared and still.is_within(place.story))
  @story = place.story
  @shown = @stills[latest_by(@stills, place.tick)].resumed(@story)
  @splices += 1
  @run_to(place.tick)
}

// Whether a story gets as far as this still, with no deed before then that the still has missed.
fn Still.is_within(self, story: Story) -> Bool {
  @now() <= (story.deeds.get(@done)?.tick else story.end)
}

fn Still.resumed(take self, story: Story) -> Still {
  proved require @is_on_the_way(story)

  @do_deeds(story)
  self
}

fn Reel.run_to(edit self, tick: Size) {
  proved require @now() <= tick <= @story.end
  claim @now() == tick and identical(@story, old @story)

  while @now() < tick { _ = @step() }
}
