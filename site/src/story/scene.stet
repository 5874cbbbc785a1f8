// One moment of a sheet: the world, and all else that settles what happens next. How the sheet is
// inked, magnified or studied is no part of it.
import shading { Vec2, random }
import ../rules/disc { Disc }
import ../rules/sheet { carries_on }
import ../rules/species { Species }
import ../rules/world { World }
import ./telling { acted, stepped }

// Whatever can be done to a sheet, apart from letting time pass. The exhibit closes a sheet to wild
// mothers while its finale is shown.
pub type Act =
  | start_tunnel(species: Species, at: Vec2)
  | extend_tunnel(to: Vec2)
  | finish_tunnel
  | add_knot(at: Vec2)
  | welcome_wild(Bool)
  | close(Bool)

pub type Refusal = no_room_for_mother | no_room_for_knot

pub const ticks_per_second = 60
const wild_interval = 13 * ticks_per_second

// Wild mothers stay away this long after a visitor has acted, to leave them the room.
pub const visitors_turn = 45 * ticks_per_second

pub type Wait = Int where 0 <= it <= visitors_turn

// How a sheet begins.
pub data Outset { seed: Int, welcomes_wild: Bool = true, wait: Wait = 0 }

// `wait` is the ticks until the next wild mother comes, and `invited` is how many have.
pub type Scene {
  pub readonly world: World,
  pub readonly welcomes_wild: Bool,
  pub readonly is_closed: Bool = false,
  pub readonly wait: Wait,
  invited: Size = 0,
}
  // Whatever happens here, an eaten bit stays with its gallery.
  claim every method {
    @world.seed == old @world.seed and carries_on(old @world.sheet, @world.sheet)
  }

pub fn Scene.new(outset: Outset) -> Scene {
  Scene { world: World(outset.seed), welcomes_wild: outset.welcomes_wild, wait: outset.wait }
}

pub fn Scene.apply(edit self, act: Act) {
  claim identical(some(self), acted(old self, act)) and @world.ticks == old @world.ticks
  claim if fails { identical(self, old self) }

  // Adding to the sheet begins a visitor's turn, and no act cuts it short or sends a mother.
  claim if succeeds and act is :start_tunnel(_, _) | :add_knot(_) { @wait == visitors_turn }
  claim @wait >= old @wait
  claim if old @world.arrival is none { @world.arrival is none }

  match act {
    :start_tunnel(species, at) => @start_tunnel(species, at)
    :extend_tunnel(to) => @world.extend_tunnel(to)
    :finish_tunnel => @world.finish_tunnel()
    :add_knot(at) => @add_knot(at)
    :welcome_wild(are_welcome) => @welcomes_wild = are_welcome
    :close(is_closed) => @is_closed = is_closed
  }
}

fn Scene.start_tunnel(edit self, species: Species, at: Vec2) {
  if not @world.start_tunnel(species, at) { fail Refusal.no_room_for_mother }
  @wait = visitors_turn
}

// A knot that doesn't fit is tried again at smaller sizes.
fn Scene.add_knot(edit self, at: Vec2) {
  var radius = 18 + random(@world.knots.size) * 14
  while not @world.add_knot(Disc(at, radius)) {
    radius -= 2
    if radius < 8 { fail Refusal.no_room_for_knot }
  }

  @wait = visitors_turn
}

// Returns true if a wild mother was due in this tick, and none could come.
pub fn Scene.step(edit self) -> Bool {
  claim identical(some(self), stepped(old self)) and @world.ticks == old @world.ticks + 1

  // No wild mother sets out while they're switched off, or until the wait has run down.
  claim if old (@wait > 0 or not @welcomes_wild) {
    @wait >= old @wait - 1 and (old @world.arrival is not none or @world.arrival is none)
  }

  @world.step()
  if @wait > 0 {
    @wait -= 1
    return false
  }

  @welcomes_wild and not @invite_wild_mother()
}

fn Scene.invite_wild_mother(edit self) -> Bool {
  @wait = wild_interval
  if @is_closed or not @world.invite(Species.all[@invited % Species.all.size]) { return false }
  @invited += 1
  true
}
