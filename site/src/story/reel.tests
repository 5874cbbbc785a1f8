import shading { vec2 }
import ./scene { Outset }

// Five minutes of wild mothers, with a knot that's added at each full minute, if it fits.
fn knotted_reel() -> Reel {
  var reel = Reel(Story(Outset { seed: 1 }))
  for minute in 0..5 {
    reel.record(:add_knot(vec2(1200 - F32(minute) * 40, 640))) catch _ {}
    for _ in 0..3600 { _ = reel.step() }
  }

  reel
}

// The slow way to reach a moment.
pub fn told_from_the_start(story: Story, tick: Size) -> Scene {
  var scene = Scene(story.outset)
  for deed in story.deeds.filter(it => it.tick <= tick) {
    while scene.world.ticks < deed.tick { _ = scene.step() }
    scene.apply(deed.act)
  }

  while scene.world.ticks < tick { _ = scene.step() }
  scene
}

fn Reel.longest_replay(self) -> Int {
  efforts = @stills.map(still => still.effort()) + [@shown.effort()]
  List.filled_by(@stills.size, k => efforts[k + 1] - efforts[k]).max() else 0
}

test "a jump by way of a still shows what the whole story would" {
  set_time_limit(240s)
  var reel = knotted_reel()
  expect reel.story.marks().size >= 2
  still = reel.stills[3].now()
  for tick in [still, still - 1, 7200, 0, still + 1, 3599, 3600] {
    reel.wind_to(tick)
    expect reel.scene() == told_from_the_start(reel.story, tick)
  }
}

test "no still outlives the future that it was taken from" {
  set_time_limit(240s)
  var reel = knotted_reel()
  cut = reel.stills[2].now() + each(-1, 0)
  reel.wind_to(cut)
  reel.record(:welcome_wild(false))
  for _ in 0..3600 { _ = reel.step() }
  for tick in [cut, cut + 3000, cut + 1] {
    reel.wind_to(tick)
    expect reel.scene() == told_from_the_start(reel.story, tick)
  }
}

test "stills are close together in a five-minute story, and few in an hour's" {
  set_time_limit(240s)
  var reel = knotted_reel()
  expect reel.longest_replay() < 20_000
  for _ in 0..55 * 3600 { _ = reel.step() }
  expect reel.stills.size == 20 and reel.longest_replay() < 50_000
}

test "going to another story keeps just the stills that the two share" {
  set_time_limit(240s)
  var reel = knotted_reel()
  (first, cut) = (reel.place(), reel.stills[2].now() + each(-1, 0))
  reel.wind_to(cut)
  reel.record(:welcome_wild(false))
  for _ in 0..3600 { _ = reel.step() }
  second = reel.place()

  for place in [Place { ..first, tick: cut + 3600 }, second, first] {
    reel.return_to(place)
    expect reel.scene() == told_from_the_start(place.story, place.tick) and reel.place() == place
  }
}
