// What a story shows at each moment, worked out afresh from bare bark. This is only for proofs.
import ./scene { Act, Outset, Scene }
import ./story { Deed }

// To a proof, each of these three is none if its call doesn't return.
pub fn begun(outset: Outset) -> Scene? { Scene(outset) }

pub fn stepped(take scene: Scene) -> Scene? {
  _ = scene.step()
  scene
}

pub fn acted(take scene: Scene, act: Act) -> Scene? {
  scene.apply(act) catch _ {}
  scene
}

// The scene after this many ticks, with each of these deeds done at its own.
pub spec fn told(outset: Outset, deeds: [Deed], tick: Size) -> Scene? {
  decreases deeds.size + tick

  if deeds.last() is some(last) and last.tick >= tick {
    acted(try told(outset, deeds[..deeds.size - 1], tick), last.act)
  } else if tick > 0 {
    stepped(try told(outset, deeds, tick - 1))
  } else {
    begun(outset)
  }
}
