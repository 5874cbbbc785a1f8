// The sheet that's on show, and what a visitor can ask of it.
import shading { Vec2, random }
import ./rules/disc { Disc }
import ./rules/findings { gallery_near }
import ./rules/sheet { GalleryId, carries_on }
import ./rules/species { Species }
import ./rules/world { World }

pub type Request =
  | start_tunnel(species: Species, at: Vec2)
  | extend_tunnel(to: Vec2)
  | finish_tunnel
  | add_knot(at: Vec2)
  | welcome_wild(Bool)
  | ink(Bool)
  | magnify
  | study(at: Vec2)
  | stop_studying
  | fresh_sheet

pub type Refusal = no_room_for_mother | no_room_for_knot

const ticks_per_second = 60
const head_start = 23 * ticks_per_second
const wild_interval = 13 * ticks_per_second

// Wild mothers stay away this long after a visitor has acted, to leave them the room.
const visitors_turn = 45 * ticks_per_second

type Wait = Int where 0 <= it <= visitors_turn

// A finale is a print that the exhibit makes by itself, before it goes on to the next sheet.
type Inking = bare | print | finale

// `is_touched` says whether the visitor has added anything to this sheet, and `is_kept` whether
// they've washed or magnified it. `wait` is the ticks until the next wild mother comes, and
// `invited` is how many have.
pub type Exhibit {
  pub readonly world: World,
  pub readonly is_touched: Bool = false,
  pub readonly welcomes_wild: Bool = true,
  pub readonly studied: GalleryId? = none,
  is_kept: Bool = false,
  inking: Inking = :bare,
  wait: Wait = 0,
  invited: Size = 0,
}
  // An eaten bit stays with its gallery for as long as its sheet is on show. The picture knows a
  // new sheet by its seed.
  claim every method {
    if @world.seed == old @world.seed {
      carries_on(old @world.sheet, @world.sheet)
    } else {
      @world.sheet.galleries.is_empty()
    }
  }
  // It's never forgotten that a visitor has added to this sheet, or has washed or magnified it.
  claim every method {
    if @world.seed == old @world.seed and old @is_touched { @is_touched }
  }
  claim every method {
    if @world.seed == old @world.seed and old @is_kept { @is_kept }
  }

pub fn Exhibit.new(seed: Int) -> Exhibit { Exhibit { world: World(seed) } }

// A sheet whose first nurseries are under way, so that there's something to see at once.
pub fn Exhibit.opening(seed: Int) -> Exhibit {
  var exhibit = Exhibit(seed)
  for _ in 0..head_start { exhibit.step() }
  exhibit
}

pub fn Exhibit.is_inked(self) -> Bool { @inking is not :bare }

pub fn Exhibit.carry_out(edit self, request: Request) {
  claim (@world.seed != old @world.seed) == (request is :fresh_sheet)

  // Adding to the sheet begins a visitor's turn, and no request cuts it short or sends a mother.
  claim if succeeds and request is :start_tunnel(_, _) | :add_knot(_) {
    @is_touched and @wait == visitors_turn
  }

  claim @wait >= old @wait
  claim if old @world.arrival is none { @world.arrival is none }

  // Washing or magnifying keeps this sheet and no other, and doesn't count as adding to it.
  claim if request is :ink(false) | :magnify {
    succeeds and @is_kept and @is_touched == old @is_touched
  } else {
    @is_kept == (old @is_kept and request is not :fresh_sheet)
  }

  // No request but inking or washing changes how the same sheet is inked.
  claim if request is not :ink(_) | :fresh_sheet { @inking == old @inking }

  match request {
    :start_tunnel(species, at) => @start_tunnel(species, at)
    :extend_tunnel(to) => @world.extend_tunnel(to)
    :finish_tunnel => @world.finish_tunnel()
    :add_knot(at) => @add_knot(at)
    :welcome_wild(are_welcome) => @welcomes_wild = are_welcome
    :ink(true) => @inking = :print
    :ink(false) => (@inking, @is_kept) = (:bare, true)
    :magnify => @is_kept = true
    :study(at) => if gallery_near(@world.sheet, at) is some(id) { @studied = id }
    :stop_studying => @studied = none
    :fresh_sheet => @peel_next_sheet(visitors_turn)
  }
}

fn Exhibit.peel_next_sheet(edit self, wait: Wait) {
  self = Exhibit { world: World(@world.seed +% 1), welcomes_wild: @welcomes_wild, wait }
}

fn Exhibit.start_tunnel(edit self, species: Species, at: Vec2) {
  if not @world.start_tunnel(species, at) { fail Refusal.no_room_for_mother }
  (@is_touched, @wait) = (true, visitors_turn)
}

// A knot that doesn't fit is tried again at smaller sizes.
fn Exhibit.add_knot(edit self, at: Vec2) {
  var radius = 18 + random(@world.knots.size) * 14
  while not @world.add_knot(Disc(at, radius)) {
    radius -= 2
    if radius < 8 { fail Refusal.no_room_for_knot }
  }

  (@is_touched, @wait) = (true, visitors_turn)
}

pub fn Exhibit.step(edit self) {
  // Time never inks, washes or replaces a sheet that a visitor has added to, washed, magnified or
  // inked, or is studying. It doesn't undo any of those either, so that goes for every later tick.
  claim if old (@is_touched or @is_kept or @inking is :print or @studied is not none) {
    @world.seed == old @world.seed and @inking == old @inking and @studied == old @studied
  }

  // No wild mother sets out while they're switched off, or until the wait has run down.
  claim if old (@wait > 0 or not @welcomes_wild) {
    @wait >= old @wait - 1 and (old @world.arrival is not none or @world.arrival is none)
  }

  @world.step()
  if @wait > 0 { @wait -= 1 } else if @welcomes_wild { @invite_wild_mother() }
}

fn Exhibit.invite_wild_mother(edit self) {
  @wait = wild_interval
  if @inking is not :finale and @world.invite(Species.all[@invited % Species.all.size]) {
    @invited += 1
  } else if @world.is_still() and not @is_touched and not @is_kept and @studied is none {
    @wind_up()
  }
}

// A full sheet is inked, shown for a while and replaced, unless the visitor inked it.
fn Exhibit.wind_up(edit self) {
  match @inking {
    :bare => @inking = :finale
    :finale => @peel_next_sheet(0)
    :print => {}
  }
}
