// The sheet that's on show, and what a visitor can ask of it.
import shading { Vec2, random }
import ./rules/disc { Disc }
import ./rules/species { Species }
import ./rules/world { World }

pub type Request =
  | start_tunnel(species: Species, at: Vec2)
  | extend_tunnel(to: Vec2)
  | finish_tunnel
  | add_knot(at: Vec2)
  | fresh_sheet

pub type Refusal = no_room_for_mother | no_room_for_knot

// `is_touched` says whether the visitor has added anything to this sheet.
pub type Exhibit { pub readonly world: World, pub readonly is_touched: Bool = false }

pub fn Exhibit.new(seed: Int) -> Exhibit { Exhibit { world: World(seed) } }

pub fn Exhibit.carry_out(edit self, request: Request) {
  match request {
    :start_tunnel(species, at) => @start_tunnel(species, at)
    :extend_tunnel(to) => @world.extend_tunnel(to)
    :finish_tunnel => @world.finish_tunnel()
    :add_knot(at) => @add_knot(at)
    :fresh_sheet => self = Exhibit(@world.seed +% 1)
  }
}

fn Exhibit.start_tunnel(edit self, species: Species, at: Vec2) {
  if not @world.start_tunnel(species, at) { fail Refusal.no_room_for_mother }
  @is_touched = true
}

// A knot that doesn't fit is tried again at smaller sizes.
fn Exhibit.add_knot(edit self, at: Vec2) {
  var radius = 18 + random(@world.knots.size) * 14
  while not @world.add_knot(Disc(at, radius)) {
    radius -= 2
    if radius < 8 { fail Refusal.no_room_for_knot }
  }

  @is_touched = true
}

pub fn Exhibit.step(edit self) { @world.step() }
