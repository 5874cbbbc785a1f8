// A mother beetle, who bores along a route and lays eggs on both sides of it.
import shading { Vec2, direction }
import ./disc { Disc }
import ./larva { Larva, lay_egg }
import ./sheet { Gallery, GalleryId, Sheet, carries_on, leaves_others, wall }
import ./species { Species, hatchling_radius }

pub const tunnel_radius: F32 = 4.2

// She bores one bit forward in this many ticks.
pub const boring_ticks = 2

// She tries these turns in order, in radians, to slide past whatever is in her way. Even the widest
// takes her nearer to the point that she's making for, so she never overshoots one.
const swerves: List<F32> = [0.0, 0.35, -0.35, 0.7, -0.7, 1.05, -1.05]

// She has reached a point of her route once she's this near it.
pub const near_enough: F32 = 5

// She lays this many bits behind her head, so her own eggs aren't in her way at a corner.
const body_length = 12

// `route` is the points that she has yet to reach, and `trail` is where she has been, a bit apart.
// Her eggs are spaced along the trail from its index `lays_from`.
pub type Mother {
  pub readonly species: Species,
  pub readonly gallery: GalleryId,
  pub readonly at: Vec2,
  pub readonly heading: F32 = 0,
  pub readonly route: List<Vec2> = [],
  pub readonly trail: List<Vec2> = [],
  lays_from: Size = 0,
  pub readonly follows_habit: Bool = false,
  pub readonly is_blocked: Bool = false,
  pub readonly has_laid: Bool = false,
}

// Her gallery asks for no meal, so it isn't a larva's and never has a chamber.
pub spec fn Mother.agrees_with(self, galleries: [Gallery]) -> Bool {
  @gallery < galleries.size and galleries[@gallery].full_meal is none
}

// Bores in at a point, if there's room there.
pub fn land(edit sheet: Sheet, species: Species, at: Vec2) -> Mother? {
  hall = Disc(at, tunnel_radius * species.hall_size)
  gallery = try sheet.begin_gallery(hall, none)
  Mother { species, gallery, at }
}

pub fn Mother.extend_route(edit self, point: Vec2) { @route.push(point) }

// She lays afresh from where she is, since an egg beside the trail so far could bar her new way.
pub fn Mother.on_own_route(self, route: [Vec2]) -> Mother {
  Mother { ..self, route, lays_from: @trail.size, follows_habit: true }
}

// A hand that trembles during a tap hasn't led her anywhere.
pub fn Mother.has_been_led(self) -> Bool {
  not @trail.is_empty() or @route.any(point => (point - @at).length() >= near_enough)
}

pub fn Mother.has_stopped(self) -> Bool { @is_blocked or @route.is_empty() }

// Whether she has bored all that was drawn for her, and has no egg to show for it.
pub fn Mother.is_stranded(self) -> Bool {
  @route.is_empty() and not (@has_laid or @is_blocked or @follows_habit)
}

// She has at most bored on, and has been given no new route.
pub spec fn Mother.has_kept_on_from(self, was: Mother) -> Bool {
  @follows_habit == was.follows_habit
    and @route.size <= was.route.size
    and (@has_laid or not was.has_laid)
    and (@is_blocked or not was.is_blocked)
}

// Bores one bit along her route, and returns the egg that she laid there, if any.
pub fn Mother.bore(edit self, edit sheet: Sheet) -> Larva? {
  claim carries_on(old sheet, sheet)
  claim @gallery == old @gallery and leaves_others(old sheet.galleries, sheet.galleries, @gallery)
  claim if result is some(egg) {
    egg.stage is :egg
      and egg.nursery == @gallery
      and egg.agrees_with(sheet.galleries)
      and egg.gallery >= old sheet.galleries.size
  }

  claim @has_laid == (old @has_laid or result is not none)
  claim @has_kept_on_from(old self)

  // She takes the points of her route in order, and is only done with one when she's beside it.
  spec route = old @route
  claim @route.size <= route.size and every k, point in route {
    done = route.size - @route.size
    if k < done {
      (point - old @at).length() < near_enough
    } else {
      identical(@route[k - done], point)
    }
  }

  @route.remove_range(0, @route.find_where(point => not @has_reached(point)) else @route.size)
  if @has_stopped() { return none }
  @is_blocked = not @advance(edit sheet, copy @route[0])
  if @is_blocked { return none }
  egg = try @lay(edit sheet)
  @has_laid = true
  egg
}

fn Mother.has_reached(self, point: Vec2) -> Bool { (point - @at).length() < near_enough }

// Where a mother who's led to a point comes to a halt, if nothing is in her way.
pub fn halt_for(from: Vec2, point: Vec2) -> Vec2 {
  var at = from
  while (point - at).length() >= near_enough { at += direction(angle_of(point - at)) }
  at
}

fn Mother.advance(edit self, edit sheet: Sheet, goal: Vec2) -> Bool {
  claim carries_on(old sheet, sheet)
    and leaves_others(old sheet.galleries, sheet.galleries, @gallery)
  claim @gallery == old @gallery and identical(@route, old @route)

  bearing = angle_of(goal - @at)
  for swerve in swerves {
    next = @at + direction(bearing + swerve)
    if sheet.bite(@gallery, Disc(next, tunnel_radius)) {
      @trail.push(@at)
      (@at, @heading) = (next, bearing + swerve)
      return true
    }
  }

  false
}

// Eggs go to the left and right by turns. Each is sealed off from her tunnel by a wall, as a real
// one is by a plug of chewed bark.
fn Mother.lay(self, edit sheet: Sheet) -> Larva? {
  along = @trail.size - body_length
  if along < @lays_from + 3 { return none }
  place = (along - @lays_from) % @species.egg_spacing
  if place != 0 and place != @species.egg_spacing / 2 { return none }
  right = (@trail[along + 3] - @trail[along - 3]).normalize_or_zero().perpendicular()
  outward = if place == 0 { right * -1 } else { right }
  niche = @trail[along] + outward * (tunnel_radius + wall + hatchling_radius + 0.9)
  lay_egg(edit sheet, @species, @gallery, niche, angle_of(outward))
}

pub fn angle_of(line: Vec2) -> F32 { line.y.atan2(line.x) }
