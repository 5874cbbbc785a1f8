// A story, and the one moment of it that's on show. A sheet can't be run backward, so an earlier
// moment is reached by telling the story again, from a still that was kept along the way.
import ./scene { Act, Scene, ticks_per_second }
import ./story { Deed, Place, Story }

// Stills are about this much effort apart, which takes a browser a few hundredths of a second. Each
// holds a whole sheet, so a long story's are thinned out.
const still_spacing = 12_000
const most_stills = 20

const longest_hop = 10 * ticks_per_second

// A scene, and how many of the story's deeds have been done in it.
data Still { scene: Scene, done: Size = 0 }

// `splices` counts the times that the scene on show has been swapped for another, which needn't
// carry on from it. `stills` are in order, and each was taken before the deeds of its own tick.
pub type Reel {
  pub readonly story: Story,
  shown: Still,
  stills: List<Still>,
  pub readonly splices: Int = 0,
}

// Shows a story's first moment.
pub fn Reel.new(story: Story) -> Reel {
  var shown = Still { scene: Scene(story.outset) }
  stills = [copy shown]
  shown.do_deeds(story)
  Reel { story, shown, stills }
}

pub fn Reel.scene(self) -> read Scene { @shown.scene }
pub fn Reel.now(self) -> Size { @shown.now() }
pub fn Reel.is_at_end(self) -> Bool { @now() == @story.end }
pub fn Reel.place(self) -> Place { Place { story: @story, tick: @now() } }

fn Still.now(self) -> Size { @scene.world.ticks }

// Roughly how much work it took to get here. A bite takes about as long as three idle ticks.
fn Still.effort(self) -> Int {
  @now() + 3 * @scene.world.sheet.galleries.sum(gallery => gallery.bites.size)
}

// Goes on by a tick, which lengthens the story if it's at its end. Returns what Scene.step does.
pub fn Reel.step(edit self) -> Bool {
  is_full = @shown.scene.step()
  @story.reach(@shown.now())
  if @shown.now() % ticks_per_second == 0 { keep_if_due(edit @stills, @shown) }
  @shown.do_deeds(@story)
  is_full
}

fn keep_if_due(edit stills: List<Still>, still: Still) {
  at = latest_by(stills, still.now())
  if still.effort() - stills[at].effort() < still_spacing { return }
  stills.insert(at + 1, still)
  if stills.size <= most_stills { return }

  // The one that goes is the one that leaves the smallest gap.
  gaps = List.filled_by(stills.size - 2, k => (stills[k + 2].effort() - stills[k].effort(), k + 1))
  (_, least_missed) = gaps.min() else panic("there are several stills")
  _ = stills.remove(least_missed)
}

// The position of the latest still that isn't after this tick.
fn latest_by(stills: [Still], tick: Size) -> Size {
  stills.find_last_where(still => still.now() <= tick) else panic("the first still is always kept")
}

// Only a forged link can have a deed that's refused, and that does nothing.
fn Still.do_deeds(edit self, story: Story) {
  while story.deeds.get(@done) is some(deed) and deed.tick == @now() {
    @scene.apply(deed.act) catch _ {}
    @done += 1
  }
}

// Does something at this moment, which becomes the story's end, unless it's refused.
pub fn Reel.record(edit self, act: Act) {
  @shown.scene.apply(act)
  now = @shown.now()
  @story.end_with(Deed { tick: now, act })
  @shown.done += 1
  @stills.retain(still => still.now() <= now)
}

// A tick on the way to this one that's quick to wind to. Only going forward can be slow, since
// there are stills all along the part of a story that's been shown.
pub fn Reel.hop_toward(self, tick: Size) -> Size {
  min(tick, max(@now(), @stills[latest_by(@stills, tick)].now()) + longest_hop)
}

pub fn Reel.wind_to(edit self, tick: Size) {
  require tick <= @story.end

  at = latest_by(@stills, tick)
  if tick < @now() or @now() < @stills[at].now() { @splice_in(copy @story, at) }
  @run_to(tick)
}

// Goes to a moment of another story of the same sheet, and keeps the stills that the two share.
pub fn Reel.return_to(edit self, place: Place) {
  require place.story.outset == @story.outset

  shared = @story.shared_with(place.story)
  @stills.retain(still => still.done <= shared and still.is_within(place.story))
  @splice_in(place.story, latest_by(@stills, place.tick))
  @run_to(place.tick)
}

// Whether a story gets as far as this still, with no deed before then that the still has missed.
fn Still.is_within(self, story: Story) -> Bool {
  @now() <= (story.deeds.get(@done)?.tick else story.end)
}

fn Reel.splice_in(edit self, take story: Story, at: Size) {
  (@story, @shown) = (story, copy @stills[at])
  @shown.do_deeds(@story)
  @splices += 1
}

fn Reel.run_to(edit self, tick: Size) {
  while @now() < tick { _ = @step() }
}
