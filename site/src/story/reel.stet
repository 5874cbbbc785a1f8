// A story, and the one moment of it that's on show. A sheet can't be run backward, so an earlier
// moment is reached by telling the story again.
import ./scene { Act, Scene }
import ./story { Deed, Story }

// A scene, and how many of the story's deeds have been done in it.
data Still { scene: Scene, done: Size = 0 }

// `splices` counts the times that the scene on show has been swapped for another, which needn't
// carry on from it.
pub type Reel { pub readonly story: Story, shown: Still, pub readonly splices: Int = 0 }

// Shows a story's first moment.
pub fn Reel.new(story: Story) -> Reel {
  var shown = Still { scene: Scene(story.outset) }
  shown.do_deeds(story)
  Reel { story, shown }
}

pub fn Reel.scene(self) -> read Scene { @shown.scene }
pub fn Reel.now(self) -> Size { @shown.now() }
pub fn Reel.is_at_end(self) -> Bool { @now() == @story.end }

fn Still.now(self) -> Size { @scene.world.ticks }

// Goes on by a tick, which lengthens the story if it's at its end. Returns what Scene.step does.
pub fn Reel.step(edit self) -> Bool {
  is_full = @shown.scene.step()
  @story.reach(@now())
  @shown.do_deeds(@story)
  is_full
}

// Only a forged link can have a deed that's refused, and that does nothing.
fn Still.do_deeds(edit self, story: Story) {
  while story.deeds.get(@done) is some(deed) and deed.tick == @now() {
    @scene.apply(deed.act) catch _ {}
    @done += 1
  }
}

// Does something at this moment, which becomes the story's end, unless it's refused.
pub fn Reel.record(edit self, act: Act) {
  @shown.scene.apply(act)
  @story.end_with(Deed { tick: @now(), act })
  @shown.done += 1
}

pub fn Reel.wind_to(edit self, tick: Size) {
  require tick <= @story.end

  if tick < @now() {
    @shown = Still { scene: Scene(@story.outset) }
    @shown.do_deeds(@story)
    @splices += 1
  }

  while @now() < tick { _ = @step() }
}
