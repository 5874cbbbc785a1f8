// A sheet of bark and everything that lives in it. Nothing here needs a GPU or a page.
import shading { Vec2 }
import ./disc { Disc }
import ./habits
import ./larva { Larva, Stage }
import ./mother { Mother, boring_ticks, land }
import ./outline { Outline, natural_knots }
import ./sheet { Sheet, carries_on }
import ./species { Species }
import ./turns { had_one_turn, spares }
import ./wild { Arrival, plan_arrival }

// `guided` is the index of the mother whose tunnel is being drawn.
pub type World {
  pub readonly seed: Int,
  pub readonly outline: Outline,
  pub readonly sheet: Sheet,
  pub readonly knots: List<Disc> = [],
  pub readonly mothers: List<Mother> = [],
  pub readonly guided: Size? = none,
  pub readonly arrival: Arrival? = none,
  pub readonly larvae: List<Larva> = [],
  pub readonly ticks: Size = 0,
}
  claim every larva in @larvae { larva.agrees_with(@sheet.galleries) }
  // A larva shares its gallery with no other, and with no mother.
  claim every later in 0..@larvae.size {
    every earlier in 0..later { @larvae[earlier].gallery != @larvae[later].gallery }
  }
  claim every mother in @mothers { mother.agrees_with(@sheet.galleries) }
  claim every mother in @mothers {
    if mother.has_laid {
      any larva in @larvae { larva.nursery == mother.gallery }
    }
  }
  // No tunnel runs through a knot that's drawn.
  claim every knot in @knots { @sheet.is_all(:hard, knot) }
  // Only time moves a larva, and nothing else touches its gallery.
  claim every method except [step, step_larvae] {
    @larvae.size >= old @larvae.size and every k, larva in old @larvae {
      identical(@larvae[k], larva)
        and @sheet.galleries[larva.gallery] == (old @sheet).galleries[larva.gallery]
    }
  }
  // Whatever happens here, an eaten bit stays with its gallery.
  claim every method { @seed == old @seed and carries_on(old @sheet, @sheet) }

// No larva becomes a pupa or a beetle without having eaten all that its species needs.
pub proof fn only_the_well_fed_grow_up(world: World) {
  claim every larva in world.larvae {
    if larva.stage is :pupa | :flown {
      world.sheet.galleries[larva.gallery].eaten >= larva.species.full_meal
    }
  }
}

// No larva that has eaten its fill is left to die without a chamber.
pub proof fn only_the_hungry_are_crowded_out(world: World) {
  claim every larva in world.larvae {
    if larva.stage is :crowded_out {
      world.sheet.galleries[larva.gallery].eaten < larva.species.full_meal
    }
  }
}

pub fn World.new(seed: Int) -> World {
  outline = Outline(seed)
  var world = World { seed, outline, sheet: Sheet((x, y) => outline.has_bit(x, y)) }
  for knot in natural_knots(seed) { _ = world.add_knot(knot) }
  world
}

// Returns false, and adds nothing, unless all of the knot would be on uneaten bark.
pub fn World.add_knot(edit self, knot: Disc) -> Bool {
  claim result == old @sheet.is_all(:bark, knot)
  claim if result { @knots == old @knots + [knot] } else { identical(self, old self) }

  if not @sheet.harden(knot) { return false }
  @knots.push(knot)
  true
}

// Lands a mother at the start of a drawn tunnel, or returns false if there's no room for her.
pub fn World.start_tunnel(edit self, species: Species, at: Vec2) -> Bool {
  claim result or identical(self, old self)

  mother = land(edit @sheet, species, at) else return false
  @finish_tunnel()
  @guided = @mothers.size
  @mothers.push(mother)
  true
}

pub fn World.extend_tunnel(edit self, to: Vec2) {
  if @guided is some(index) { @mothers[index].extend_route(to) }
}

// Leaves the mother to finish what's been drawn. If nothing has, she follows her own habits.
pub fn World.finish_tunnel(edit self) {
  index = @guided.take() else return
  if not @mothers[index].has_been_led() { @follow_habits(index) }
}

// Has a wild mother fly in, or returns false if she finds no room.
pub fn World.invite(edit self, species: Species) -> Bool {
  if @arrival is none {
    @arrival = plan_arrival(@sheet, species, @seed *% 1009 +% @ticks)
  }

  @arrival is not none
}

fn World.bring_in_arrival(edit self) {
  claim @mothers.size >= old @mothers.size
  claim every k, was in old @mothers { identical(@mothers[k], was) }

  arrival = @arrival.take() else return
  if arrival.ticks_left > 0 {
    @arrival = Arrival { ..arrival, ticks_left: arrival.ticks_left - 1 }
  } else if land(edit @sheet, arrival.species, arrival.at) is some(mother) {
    @mothers.push(mother)
    @follow_habits(@mothers.size - 1)
  }
}

// Each arm of a nursery is bored by a mother of its own, and they all share one gallery.
fn World.follow_habits(edit self, index: Size) {
  claim @mothers.size >= old @mothers.size and every k, mother in @mothers {
    if k == index or k >= old @mothers.size {
      mother.follows_habit
    } else {
      identical(mother, (old @mothers)[k])
    }
  }

  first = copy @mothers[index]
  for arm, route in habits.natural_routes(first.species, first.at, @seed +% @ticks +% index) {
    invariant @mothers.size >= old @mothers.size and every k, mother in @mothers {
      if (k == index and arm > 0) or k >= old @mothers.size {
        mother.follows_habit
      } else {
        identical(mother, (old @mothers)[k])
      }
    }

    mother = first.on_own_route(route)
    if arm == 0 { @mothers[index] = mother } else { @mothers.push(mother) }
  }
}

pub fn World.count_at(self, stage: Stage) -> Int { @larvae.count(larva => larva.stage == stage) }

// Whether everything that lives here has finished.
pub fn World.is_still(self) -> Bool {
  @arrival is none
    and @mothers.all(mother => mother.has_stopped())
    and @larvae.all(larva => larva.stage is :crowded_out | :flown and larva.rest == 0)
}

// Moves everything on by a sixtieth of a second.
pub fn World.step(edit self) {
  claim @larvae.size >= old @larvae.size
  claim every k, larva in old @larvae { had_one_turn(larva, old @sheet, @larvae[k], @sheet) }

  // Nobody is left at the end of a finished stroke with no eggs.
  claim every k, mother in @mothers {
    if @guided != k
        and mother.route.is_empty()
        and not (mother.follows_habit or mother.is_blocked) {
      any larva in @larvae { larva.nursery == mother.gallery }
    }
  }

  // Time gives no new route to a mother who has laid, is blocked, is still being led or has gone
  // her own way once already.
  claim @mothers.size >= old @mothers.size and every k, was in old @mothers {
    if was.has_laid or was.is_blocked or was.follows_habit or old @guided == k {
      @mothers[k].has_kept_on_from(was)
    }
  }

  @ticks += 1
  @bring_in_arrival()
  if @ticks % boring_ticks == 0 { @bore_tunnels() }
  @send_on_stranded_mothers()

  spec bored = @sheet
  @step_larvae()
  prove every k, larva in old @larvae { had_one_turn(larva, old @sheet, @larvae[k], @sheet) } by {
    turns.others_may_move(larva, old @sheet, bored, @larvae[k], @sheet, @sheet)
  }
}

fn World.step_larvae(edit self) {
  spec brood = old @larvae
  spec start = old @sheet
  claim @larvae.size == brood.size
  claim every k, larva in brood { had_one_turn(larva, start, @larvae[k], @sheet) }

  for at in 0..@larvae.size {
    invariant @larvae.size == brood.size and carries_on(start, @sheet)
    invariant every k in 0..at { had_one_turn(brood[k], start, @larvae[k], @sheet) }
    invariant every k in at..brood.size {
      identical(@larvae[k], brood[k]) and spares(brood[k].gallery, start, @sheet)
    }

    spec found = @sheet
    @larvae[at].step(edit @sheet)
    proof turns.turn_is_had(brood[at], start, found, @larvae[at], @sheet, @sheet)
    prove every k in 0..at { had_one_turn(brood[k], start, @larvae[k], @sheet) } by {
      turns.others_may_move(brood[k], start, start, @larvae[k], found, @sheet)
    }
  }
}

fn World.bore_tunnels(edit self) {
  claim @mothers.size == old @mothers.size
  claim every k, was in old @mothers { @mothers[k].has_kept_on_from(was) }

  for edit mother in @mothers {
    if mother.bore(edit @sheet) is some(egg) { @larvae.push(egg) }
  }
}

// A mother whose stroke is still held waits for more of it.
fn World.send_on_stranded_mothers(edit self) {
  claim every k, mother in @mothers { @guided == k or not mother.is_stranded() }
  claim @mothers.size >= old @mothers.size and every k, was in old @mothers {
    if @guided == k or not was.is_stranded() { identical(@mothers[k], was) }
  }

  for index in 0..@mothers.size {
    invariant every k, mother in @mothers {
      index <= k < old @mothers.size or @guided == k or not mother.is_stranded()
    }

    if @guided != index and @mothers[index].is_stranded() { @follow_habits(index) }
  }
}
